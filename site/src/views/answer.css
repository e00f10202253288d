.effort {
  display: flex;
  align-items: center;
  gap: 0.5rem;
  color: var(--muted-foreground);
  font-weight: 400;
}

.stack { --gap: 0.6rem; }
#findings { margin: 0; padding: 0; }

.banner {
  --tone: var(--muted-foreground);
  display: grid;
  grid-template-columns: auto 1fr;
  align-items: center;
  gap: 0.9rem;
  padding: 0.8rem 1rem;
  border-radius: var(--radius);
  background: color-mix(in oklab, var(--tone) 11%, transparent);
}

.good { --tone: var(--good); }
.bad { --tone: var(--bad); }
.unsure { --tone: var(--detour); }
.banner h3 { margin: 0; color: var(--tone); font-size: 1.2rem; }
.banner p { margin: 0; }
.banner :global(svg) { width: 1.9rem; height: 1.9rem; color: var(--tone); }

.unmet { margin: 0.6rem 0 0; overflow-wrap: anywhere; }

/* Most searches end before the delay does, so the old answer doesn't flicker. */
.stale { opacity: 0.2; transition: opacity 150ms 100ms; }
