.diagram {
  --label: max(2.1rem, 11cqw);
  container-type: inline-size;
  display: grid;
  grid-template-columns: 1fr minmax(0, 2fr) 1fr;
  grid-auto-rows: minmax(12px, auto);
  max-width: 29rem;
  margin: 9px auto;
  text-align: center;
}

.party {
  display: grid;
  grid-column: 2;
  grid-template-columns: minmax(0, 1fr);
  align-content: center;
  padding: 6px 8px;
  border: 1px solid var(--kind);
  border-radius: 8px;
  background: color-mix(in oklab, var(--kind) 12%, var(--scope));
}

.unmoved { border: 1px dashed var(--scope-faint); background: none; }
.title { color: var(--kind); font-size: 13.5px; font-weight: 600; line-height: 1.4; }
.change { font: 12px / 1.5 var(--figures); }

/* An arrow's line and its label each have their own place in the grid. */
.arrow { display: contents; color: var(--scope-faint); }
.arrow > * { grid-column: 3; justify-self: start; }
.upward > * { grid-column: 1; justify-self: end; }

/* The lanes share what the labels leave of a side. */
.line {
  position: relative;
  width: calc(var(--label) + 4px + (var(--lane) + 1) * min(14px, (25cqw - var(--label) - 4px) / var(--lanes)));
  margin-block: -1px;
  border: 2px solid;
  border-left: none;
  border-radius: 0 8px 8px 0;
}

/* An arrow that goes up is one that goes down, turned around. */
.upward .line { transform: rotate(180deg); }

/* Where arrows join, a circle is drawn on top so that it's unbroken. */
.circular { color: var(--bad); }
.circular .line { z-index: 1; }

.line svg {
  position: absolute;
  bottom: -1px;
  left: 0;
  width: 9px;
  height: 9px;
  translate: 0 50%;
  fill: currentColor;
}

/* A long label wraps, so that it never reaches a lane. It sits on its own line, and well clear of
   the one above. */
.arrow span {
  align-self: end;
  max-width: calc(var(--label) - 4px);
  margin: 8px 4px 2px;
  font: 600 0.72rem / 1.1 var(--figures);
  overflow-wrap: anywhere;
}
