.attempt { display: grid; flex: 1; grid-template-columns: 1fr auto; align-items: center; gap: 0 0.5rem; }
.attempt small { grid-column: 1 / -1; }
.tally { margin: 0; }
