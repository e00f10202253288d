.ways-out { display: flex; flex-wrap: wrap; align-items: center; gap: 0.4rem; padding-bottom: 0.7rem; border-bottom: 1px solid var(--border); }
.ways-out strong { flex-basis: 100%; }
.ways-out button { height: auto; max-width: 100%; white-space: normal; }
.stopped { display: flex; flex: 1 0 100%; flex-wrap: wrap; align-items: center; gap: 0.4rem; color: var(--detour); }
