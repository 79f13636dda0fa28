b { position: absolute; font-size: 11px; line-height: 12px; font-weight: 600; white-space: nowrap; }

.deposit-mark { position: absolute; top: 7px; translate: -50%; display: flex; }
.deposit-mark b { top: -1px; right: calc(100% + 5px); color: var(--warning); }

.close-by { position: absolute; top: 3px; margin-left: -4px; display: flex; }
.close-by :global(svg) { width: 14px; height: 14px; fill: currentColor; }
.close-by::after { content: ""; position: absolute; left: 3.5px; top: 2px; height: 42px; border-left: 1.5px solid; pointer-events: none; }
.close-by.late { color: var(--shortage); }

.overrun { position: absolute; top: 17px; border-top: 3px solid var(--shortage); pointer-events: none; }
.overrun b { left: calc(100% + 4px); bottom: 1px; color: var(--destructive); }
