ul { margin: 0; padding: 0; }

.clause {
  display: grid;
  grid-template-columns: auto minmax(0, 1fr) auto auto;
  align-items: center;
  gap: 0.7rem;
  margin: 0;
  padding-block: 0.3rem;
  border-top: 1px solid var(--border);
}

.off .sentence { color: var(--muted-foreground); text-decoration: line-through; }
