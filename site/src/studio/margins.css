.margins { display: grid; grid-template-columns: repeat(auto-fit, minmax(15rem, 1fr)); gap: 0.75rem }

.margin { padding-block: 1rem }
.margin:last-child { border-color: var(--primary) }
.price { margin: 0; font: 1.9rem/1.1 var(--font-heading) }

.meter {
  display: flex;
  justify-content: end;
  height: 0.45rem;
  margin-block: 0.7rem 0.5rem;
  overflow: hidden;
  border-radius: 1rem;
  background: var(--gold);
}

.meter div { background: var(--requires); transition: width 0.3s }

dl { display: flex; justify-content: space-between; margin: 0; font-size: 0.85rem }
dl > div { display: block }
dl > :last-child { text-align: end }
dd { margin: 0; font-weight: 600 }

.loss .meter { background: var(--excludes) }
.loss .profit, .losing { color: var(--excludes) }
.losing { margin: 0.5rem 0 0; font-size: 0.85rem; font-weight: 600 }

.basis { margin-top: -0.75rem }
