.toolbar { --gap: 0.25rem; }
.examples { border: 1px solid var(--border); background: var(--card); }
.example { display: grid; padding-block: 0.3rem; text-align: start; }
