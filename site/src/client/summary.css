p { margin: 0 }
ul { margin: 0; padding: 0 }

.base, .total { display: flex; align-items: baseline; justify-content: space-between; gap: 1rem }
.base { padding-block: 0.7rem 0.3rem; font-weight: 600 }
.adjustments { margin-top: 0.5rem; padding-top: 0.3rem; border-top: 1px solid var(--border) }

.total { flex-wrap: wrap; row-gap: 0; margin-top: 0.7rem; padding-top: 0.7rem; border-top: 1px solid var(--foreground) }
.total .amount { margin-inline-start: auto; font: 2.1rem/1.1 var(--font-heading) }

/* Where the summary is below the extras, its total stays in sight. */
@media (width < 62rem) {
  .summary { margin-bottom: 2rem }

  .total {
    position: fixed;
    inset: auto 0 0;
    padding: 0.7rem 1.25rem;
    border: 0;
    background: var(--forest);
    color: var(--cream);
  }

  .total .amount { font-size: 1.6rem }
}
