svg { display: block; width: 100%; max-width: 29rem; margin-inline: auto; }
text { text-anchor: middle; }

.party rect { fill: color-mix(in oklab, var(--kind) 12%, var(--scope)); stroke: var(--kind); }
.unmoved rect { fill: none; stroke: var(--scope-faint); stroke-dasharray: 4 3; }
.title { fill: var(--kind); font-size: 13px; font-weight: 600; }
.change { fill: currentColor; font: 11.5px var(--figures); }

.arrow { color: var(--scope-faint); }
.arrow.circular { color: var(--bad); }
.arrow path { fill: none; stroke: currentColor; stroke-width: 2; }
.arrow polygon { fill: currentColor; }

.arrow text {
  fill: currentColor;
  stroke: var(--scope);
  stroke-width: 8;
  stroke-linejoin: round;
  paint-order: stroke;
  font: 600 12px var(--figures);
}
