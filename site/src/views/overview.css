.overview { display: grid; grid-template-columns: repeat(4, minmax(0, 1fr)); gap: 12px; margin: 0 0 14px; font-size: 13px; }
.overview > div { display: block; padding-left: 12px; border-left: 2px solid color-mix(in srgb, var(--foreground) 14%, transparent); }
dt { color: var(--muted-foreground); font-weight: 400; }
dd { margin: 0; overflow: hidden; text-overflow: ellipsis; white-space: nowrap; }
.value { font: 700 28px/1.15 var(--serif); font-variant-numeric: lining-nums; }

@media (max-width: 860px) {
  .overview { grid-template-columns: repeat(2, minmax(0, 1fr)); font-size: 12px; }
  .value { font-size: 22px; }
}
