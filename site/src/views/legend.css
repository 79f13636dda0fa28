.legend { display: flex; flex-wrap: wrap; gap: 4px 14px; margin: 10px 2px 0; padding: 0; font-size: 12px; color: var(--muted-foreground); }
li { display: flex; align-items: center; gap: 6px; margin: 0; }
li :global(svg) { color: var(--foreground); fill: currentColor; }
.lots { background: var(--lots-soft); }
.missed { background: var(--shortage); }
