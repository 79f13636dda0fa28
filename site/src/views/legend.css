.legend { display: flex; flex-wrap: wrap; gap: 2px 12px; margin: 2px 2px 8px; padding: 0; font-size: 12px; color: var(--muted-foreground); }
li { display: flex; align-items: center; gap: 6px; margin: 0; }
li :global(svg) { color: var(--foreground); fill: currentColor; }
.lots { background: var(--lots-soft); }
.missed { background: var(--shortage); }
