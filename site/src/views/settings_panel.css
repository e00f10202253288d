.name { display: flex; align-items: center; gap: 0.6rem; line-height: 1.2; overflow-wrap: anywhere; }
.name small { display: block; font-weight: 400; }
.limits { color: var(--detour); }
.name :global(svg) { flex: none; color: var(--kind); }

.value { display: grid; }
.value > *, .value input { width: 100%; min-width: 0; }
.changed > * { border-color: var(--primary); background-color: color-mix(in oklab, var(--primary) 9%, var(--card)); }
.changed input, .changed select { font-weight: 600; }
