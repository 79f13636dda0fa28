header { display: flex; align-items: start; gap: 4px; }
header > div, .grow { flex: 1; min-width: 0; }
h2 { margin: 0; font: 700 22px/1.2 var(--serif); overflow-wrap: anywhere; }
h3 { margin: 0; font-size: 14px; }
p { margin: 2px 0 0; font-size: 13px; }

section { display: grid; gap: 8px; margin-top: 14px; padding-top: 12px; border-top: 1px solid var(--border); }
section > .restore { justify-self: end; }

ul { margin: 0; padding: 0; font-size: 13px; }
li { display: flex; align-items: center; gap: 4px; min-height: 24px; margin: 0; }
time { width: 88px; }
.swatch { margin-right: 3px; }
.length { min-width: 40px; text-align: center; }
.phase-lots { min-height: 0; padding: 0 0 4px 19px; font-size: 12px; }
.phase-lots:not(.muted) { color: var(--lots); font-weight: 600; }
