.diagram {
  container-type: inline-size;
  position: relative;
  display: grid;
  grid-template-columns: 1fr minmax(0, 2fr) 1fr;
  max-width: 29rem;
  margin-inline: auto;
  text-align: center;
}

.party {
  grid-area: span 2 / 2;
  margin-block: 9px;
  padding: 6px 8px;
  border: 1px solid var(--kind);
  border-radius: 8px;
  background: color-mix(in oklab, var(--kind) 12%, var(--scope));
}

.unmoved { border: 1px dashed var(--scope-faint); background: none; }
.title { color: var(--kind); font-size: 13.5px; font-weight: 600; line-height: 1.4; }
.change { font: 12px / 1.5 var(--figures); }

/* A longer arrow swings wider, so that it clears the shorter ones. Arrows and their labels
   shrink with the diagram, so that they crowd no more on a phone. */
.arrow {
  --head: 2.3cqw;
  position: absolute;
  inset: 9px auto 9px 0;
  grid-column: 3 / 4;
  width: calc(4.5cqw + var(--reach) * 17cqw);
  color: var(--scope-faint);
}

.circular { color: var(--bad); }

/* An arrow that goes up is one that goes down, turned around. */
.upward { inset-inline: auto 0; grid-column: 1 / 2; }
.upward, .upward span { transform: rotate(180deg); }

.line {
  --bend: calc(100% - var(--head));
  position: absolute;
  inset: -1px 0;
  border: 2px solid;
  border-left: none;
  border-radius: 0 var(--bend) var(--bend) 0 / 50%;
}

.arrow svg {
  position: absolute;
  bottom: 0;
  left: 0;
  width: var(--head);
  height: var(--head);
  translate: 0 50%;
  fill: currentColor;
}

/* A long label wraps, so that it never reaches a box. */
.arrow span {
  position: absolute;
  top: 50%;
  left: 100%;
  width: max-content;
  min-width: min-content;
  max-width: min(200% - 2 * var(--head), 8ch);
  translate: -50% -50%;
  background: var(--scope);
  font: 600 2.8cqw / 1.1 var(--figures);
}
