@import "stet/look";

/* What several views share is here. The rest is in a sheet beside each view. */
@palette { color: #23694b; gray: warm }

:root {
  --font-size: 14px;
  --serif: "Iowan Old Style", Charter, Georgia, serif;
  --paper: light-dark(#f6f3ec, #141412);
  --forest: #1d3b30;
  --lots: light-dark(#2c7d58, #6cc497);
  --lots-soft: light-dark(#a9d3b9, #35624b);
  --shortage: light-dark(#d6402f, #f0705f);
  --label-width: 204px;
}

html, body { background: var(--paper); font-variant-numeric: tabular-nums; }
.app { display: grid; grid-template-columns: minmax(0, 1fr) 356px; }
main { padding: 16px 20px; }

.top-bar { display: flex; flex-wrap: wrap; align-items: center; gap: 6px; margin-bottom: 14px; }
.top-bar h1 { display: flex; align-items: center; gap: 10px; margin: 0 6px 0 0; font: 700 24px var(--serif); }
.top-bar h1 svg { flex: none; width: 34px; height: 34px; padding: 7px; border-radius: 8px; background: var(--forest); color: #cfe8d8; }

main > .alert { margin-bottom: 14px; }
.toolbar .hint { flex: 1; text-align: center; }
.toolbar { margin-bottom: 8px; }
[role="tabpanel"] { margin: 0; padding: 0; }
.month-table tr:has(.danger) { --row-background: var(--destructive-soft); }

/* The board is made of lanes. Each has a label, and a track along which time runs. */
.timeline-frame { border: 1px solid var(--border); border-radius: 10px; background: var(--card); overflow: clip; }
.timeline, .town { position: relative; }
.timeline { isolation: isolate; }
.town + .town { border-top: 1px solid var(--border); }
.town-name { display: flex; align-items: center; justify-content: space-between; width: 100%; }
.town h2 { margin: 0; font: 700 18px/1.2 var(--serif); overflow-wrap: anywhere; }

.lane { display: grid; grid-template-columns: var(--label-width) minmax(0, 1fr); }
.lane-label {
  position: sticky; left: 0; z-index: 3; min-width: 0; padding: 4px 10px 4px 14px;
  display: flex; flex-direction: column; justify-content: center; align-items: start; gap: 2px;
  border-right: 1px solid var(--border); background: var(--card);
}
.lane-label small { font-size: 12px; color: var(--muted-foreground); }
.track { position: relative; z-index: 1; overflow: clip; user-select: none; }

.ruler { position: sticky; top: 0; z-index: 4; height: 42px; border-bottom: 1px solid var(--border); background: var(--card); }
.tick { position: absolute; bottom: 0; padding: 0 0 3px 4px; border-left: 1px solid var(--border); font-size: 11px; }
span.tick { color: var(--muted-foreground); }
.today-tag {
  position: absolute; top: 4px; translate: -50%; padding: 0 7px; border-radius: 9px;
  background: var(--foreground); color: var(--background); font-size: 11px; font-weight: 600;
}

.guides { position: absolute; inset: 0 0 0 var(--label-width); pointer-events: none; }
.guides > * { position: absolute; inset-block: 0; }
.year-line { border-left: 1px solid var(--border); }
.today-line { z-index: 2; border-left: 1px solid var(--foreground); opacity: 0.6; }
.gap-band { background: color-mix(in srgb, var(--shortage) 12%, transparent); }

.stage-offer { background: light-dark(#d5d8de, #565b66); color: light-dark(#1c2433, #fff); }
.stage-investigation { background: light-dark(#b3cbe8, #3d5a80); color: light-dark(#1c2433, #fff); }
.stage-permits { background: light-dark(#4f77b0, #4a72ad); color: #fff; }
.stage-purchase { background: light-dark(#232f55, #b4c1f0); color: light-dark(#fff, #1c2433); }
.stage-site_work { background: light-dark(#d9bf97, #7a6240); color: light-dark(#3d2c10, #fff); }
.stage-wait { background: repeating-linear-gradient(90deg, var(--muted-foreground) 0 3px, transparent 0 5px) center / 100% 2px no-repeat; }
.swatch { flex: none; width: 12px; height: 12px; border-radius: 3px; }

.diamond { flex: none; width: 10px; height: 10px; rotate: 45deg; border: 2px solid var(--warning-mark); background: var(--card); }
.diamond.hard { background: var(--warning-mark); }

.figures { display: grid; grid-template-columns: 1fr; gap: 4px; margin: 0; font-size: 13px; }
.figures > div { display: flex; justify-content: space-between; gap: 8px; }
.figures dt { color: var(--muted-foreground); font-weight: 400; }
.figures dd { margin: 0; font-weight: 600; white-space: nowrap; }
.figures .total { flex-wrap: wrap; row-gap: 2px; padding-top: 4px; border-top: 1px solid var(--input); }
.figures .total > * { color: var(--foreground); font-size: 16px; font-weight: 700; }
.figures .total > .kept { width: 100%; font-size: 13px; font-weight: 400; white-space: normal; }

dialog h2 { font: 700 22px var(--serif); }
footer .delete { margin-right: auto; }
.toasts { --toasts-inset: auto auto 1rem 1rem; }

@media (max-width: 1100px) {
  .app { display: block; }
  main { min-height: 100dvh; }
}

@media (max-width: 860px) {
  :root { --label-width: 156px; }
  main { padding-inline: 10px; }
  .top-bar h1 { font-size: 17px; }
  .timeline-frame { overflow-x: auto; }
  .timeline { min-width: 820px; }
  .lane-label { padding-inline: 8px 4px; }
}
