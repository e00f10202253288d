.editor { width: 44rem; max-width: calc(100vw - 1rem); }
form { max-width: none; }

.comparisons { display: grid; gap: 0.5rem; }
.comparison { display: grid; grid-template-columns: 3.6rem minmax(0, 1fr) auto; align-items: center; gap: 0.4rem; }
.comparison .link { justify-self: start; }
.joiner { font-weight: 600; }

.fields { display: flex; flex-wrap: wrap; gap: 0.4rem; }
.fields > * { flex: 1 1 7rem; width: 0; min-width: 0; }
.fields > :first-child { flex: 0 1 10rem; }
.fields > .relation { flex: 0 0 5rem; }
.fields input { width: 100%; min-width: 0; }

.preview { margin: 0; padding: 0.8rem 1rem; border-radius: var(--radius); background: var(--muted); }
