.steps { margin: 0; padding: 0; list-style: none; }

.step {
  display: grid;
  grid-template-columns: auto 1fr auto;
  align-items: center;
  gap: 0 0.7rem;
  width: 100%;
  padding: 0.25rem 0.5rem;
  border-radius: var(--radius);
  text-align: start;
}

.count {
  min-width: 1.6rem;
  border-radius: 1rem;
  background: var(--muted);
  font: 600 0.8rem / 1.6rem var(--figures);
  text-align: center;
}

.values { margin-inline-start: 0.3rem; font: 0.85rem var(--figures); }
.steps li { margin: 0; }
.marked { background: color-mix(in oklab, var(--primary) 10%, transparent); }

@media (max-width: 36rem) {
  .reason { grid-column: 2; }
  .step { grid-template-columns: auto 1fr; }
}
