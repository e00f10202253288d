.trace { display: grid; grid-template-columns: fit-content(30%) minmax(0, 1fr); gap: 0.8rem; }
.scroller { overflow-x: auto; }
svg { display: block; max-width: none; }

.readout { min-width: 5.6rem; font-size: 0.8rem; line-height: 1.25; }
.readout small { display: flex; align-items: center; color: var(--scope-faint); font-size: 0.75rem; white-space: nowrap; }
.readout div { display: grid; align-content: center; }
.readout div > * { overflow: hidden; text-overflow: ellipsis; white-space: nowrap; }
.readout strong { color: var(--kind); }
.readout span { font-family: var(--figures); }

.column rect { fill: transparent; stroke: #ffffff12; }
.column.marked rect { fill: #ffffff14; }
.column text { fill: var(--scope-faint); font: 11px var(--figures); }

.lane { color: var(--kind); pointer-events: none; }
.lane line { stroke: currentColor; stroke-width: 2; stroke-linecap: round; }
.lane text { fill: currentColor; font-size: 11px; }
.detour { color: var(--detour); }
