.progress { margin: 0; }
.rejections { display: grid; gap: 0.5rem; margin: 0; padding: 0; list-style: none; }
.rejections li { margin: 0; }
.citation { display: block; color: var(--muted-foreground); }
