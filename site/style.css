@import "stet/look";

@palette { color: #0f766e; gray: cool }

:root {
  --spacing: 3.5px;
  --background: var(--card);
  --figures: ui-monospace, "SF Mono", Menlo, Consolas, monospace;
  --good: light-dark(#0b7043, #5fd69b);
  --bad: light-dark(#b4232c, #ff8f8f);
  --detour: light-dark(#925400, #fbbf24);
}

/* Each kind of setting has one color, wherever it's drawn. */
.kind-speed { --kind: light-dark(#0b6bc2, #6cc4ff); }
.kind-current { --kind: light-dark(#0c7c6c, #5eead4); }
.kind-voltage { --kind: light-dark(#b5317d, #f9a8d4); }
.kind-number { --kind: light-dark(#55657a, #cbd5e1); }
.kind-mode { --kind: light-dark(#7343d1, #c4b0ff); }

html { background: light-dark(#eef1f4, #0b0f14); }

.page { max-width: 92rem; margin-inline: auto; padding: 1rem clamp(0.6rem, 2vw, 1.5rem) 3rem; }

.masthead { display: flex; flex-wrap: wrap; align-items: center; gap: 0.8rem; margin-bottom: 1rem; }
.masthead hgroup { flex: 1 1 16rem; }
.masthead h1 { font-size: 1.3rem; }
.masthead p { margin: 0; }

.unreadable { margin-bottom: 1rem; }

.logo { display: grid; padding: 0.6rem; border-radius: 0.7rem; background: #10202b; color: #5eead4; }
.logo svg { width: 1.6rem; height: 1.6rem; }

main, .entries { display: grid; grid-template-columns: minmax(0, 1fr); align-items: start; gap: 1rem; }

@media (min-width: 72rem) {
  main { grid-template-columns: minmax(39rem, 1fr) minmax(0, 1fr); }
}

.panel {
  display: grid;
  grid-template-columns: minmax(0, 1fr);
  gap: 0.7rem;
  padding: 0.9rem 1.1rem 1.1rem;
  border: 1px solid var(--border);
  border-radius: 0.8rem;
  background: var(--card);
}

.panel > header {
  display: flex;
  flex-wrap: wrap;
  align-items: center;
  justify-content: space-between;
  gap: 0.4rem 1rem;
}

.panel h2 { margin: 0; font-size: 1.05rem; }

/* A name may be one long word, as in a parameter dump. */
.scope figcaption, .party, .progress, .rejections, .sentence { overflow-wrap: anywhere; }

/* A clause's short name. */
.tag { padding: 0.1rem 0.35rem; border-radius: 0.3rem; background: var(--muted); font: 600 0.78rem var(--figures); }

/* Drawings are shown as on an instrument's screen, which is dark whatever the page is. */
.scope {
  --scope: #0e1922;
  --scope-faint: #93a4b4;
  margin: 0;
  padding: 0.7rem 0.9rem;
  border-radius: var(--radius);
  background: var(--scope);
  color: #e6edf3;
  color-scheme: dark;
}

.scope figcaption {
  display: flex;
  flex-wrap: wrap;
  justify-content: space-between;
  gap: 0 1rem;
  margin: 0 0 0.3rem;
  color: var(--scope-faint);
  font-size: 0.85rem;
}

.scope figcaption strong { color: #e6edf3; }
