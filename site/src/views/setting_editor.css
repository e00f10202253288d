.pairs { display: grid; grid-template-columns: repeat(2, minmax(0, 1fr)); gap: 0.8rem; }
.pairs input { width: 100%; min-width: 0; }
.options { display: grid; grid-column: 1 / -1; gap: 0.3rem; }
.ticks { display: flex; flex-wrap: wrap; gap: 0.4rem 1.2rem; min-width: 0; overflow-wrap: anywhere; }
