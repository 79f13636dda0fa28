.parcel { --row-pitch: 25px; min-height: calc(25px + var(--rows) * var(--row-pitch)); }
.selected .lane-label { background: var(--selected); box-shadow: inset 3px 0 var(--primary); }
.lane-label small { text-wrap: balance; }
.name:hover { text-decoration: underline; }
.name { display: block; max-width: 100%; overflow: hidden; text-overflow: ellipsis; white-space: nowrap; font-weight: 600; }

.bar { position: absolute; top: 21px; height: calc(var(--rows) * var(--row-pitch) - 2px); display: flex; border-radius: 5px; }
.bar.phased { background: color-mix(in srgb, var(--foreground) 4%, transparent); }
.stage, .lots-ready { top: calc(var(--row) * var(--row-pitch)); height: 23px; }
.stage { position: relative; container-type: inline-size; display: grid; place-items: center; box-shadow: inset -1px 0 var(--card); }
.stage:first-child { border-radius: 5px 0 0 5px; }
.stage-name, .phase-number { font-size: 11px; font-weight: 600; white-space: nowrap; }
.stage-wait { box-shadow: none; color: var(--muted-foreground); }
.stage-wait .stage-name { padding: 0 4px; border-radius: 4px; background: var(--card); font-weight: 400; }
@container (max-width: 72px) { :not(.phased) > .stage > .stage-name, .stage:nth-child(-n + 4) > .stage-name { display: none; } }
@container (max-width: 48px) { .stage-name { display: none; } }
@container (width > 48px) or (width < 8px) { .phase-number { display: none; } }

.bar[aria-readonly="false"] { cursor: grab; }
/* A finger between the rows of phases still scrolls the board. */
.bar[aria-readonly="false"] > * { touch-action: pan-y; }
.bar.held[aria-readonly="false"] { cursor: grabbing; box-shadow: 0 2px 8px #0005; }
.handle { position: absolute; inset: 0 0 0 auto; width: 9px; cursor: col-resize; }
.bar:hover .handle::after { content: ""; position: absolute; inset: 6px 3px; border-inline: 1px solid; opacity: 0.8; }

.was { position: absolute; top: calc(19px + var(--rows) * var(--row-pitch)); height: 5px; border: 1.5px dashed var(--muted-foreground); border-top: 0; }

.lots-ready {
  position: absolute; padding: 0 13px 0 7px; display: flex; align-items: center;
  clip-path: polygon(0 0, calc(100% - 8px) 0, 100% 50%, calc(100% - 8px) 100%, 0 100%);
  background: var(--lots); color: var(--card); font-size: 11px; font-weight: 700; white-space: nowrap;
}

.abandoned .track > :global(:not(.bar)), .abandoned .bar > :not(.supplied) { filter: grayscale(1); opacity: 0.35; }
.abandoned .name { color: var(--muted-foreground); text-decoration: line-through; }
