.supply { height: 92px; align-self: end; }
.month { position: absolute; inset-block: 0; padding: 20px 1px 2px; display: grid; grid-template-rows: 1fr 10px; }
.month:hover { background: color-mix(in srgb, var(--foreground) 6%, transparent); }
.above { position: relative; }
.below { margin-inline: -1px; padding-inline: 1px; border-top: 1px solid var(--input); }

.stock { position: absolute; inset: auto 0 0; border-radius: 2px 2px 0 0; background: var(--lots-soft); }
.stock.fresh { background: var(--lots); }
.outline { position: absolute; inset: auto 0 0; border: 1px dashed var(--lots); border-bottom: 0; opacity: 0.7; }
.short { border-radius: 0 0 2px 2px; background: var(--shortage); }

.arrival {
  position: absolute; bottom: 100%; left: 50%; translate: -50%;
  font-size: 11px; font-weight: 700; color: var(--success);
}

.arrival.crowded { margin-bottom: 1px; writing-mode: vertical-rl; font-size: 10px; line-height: 1; }

.gap-label {
  position: absolute; top: 4px; display: flex; flex-wrap: wrap; justify-content: center; gap: 0 3px;
  font-size: 11px; line-height: 1.2; color: var(--destructive); pointer-events: none;
}

@media (prefers-reduced-motion: no-preference) {
  .stock, .short { transition: height 140ms; }
}
