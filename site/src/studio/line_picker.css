.picker { display: grid; gap: 0.35rem }
strong { margin-inline-end: 0.25rem; font-weight: 500 }
