h2 { margin: 0; font: 700 22px/1.2 var(--serif); }
h3 { margin: 8px 8px 2px; padding-top: 8px; border-top: 1px solid var(--border); font-size: 13px; }
p { margin: 2px 0 10px; font-size: 13px; }
ol { margin: 0 -8px; padding: 0; list-style: none; }
li { margin: 0; }
small { font-size: 12px; }

.entry { display: flex; align-items: start; gap: 10px; width: 100%; padding: 8px; border-radius: 8px; line-height: 1.35; }
.entry:hover { background: var(--secondary); }
.what { flex: 1; display: grid; text-align: start; overflow-wrap: anywhere; }
.when { display: grid; text-align: end; white-space: nowrap; }
.caution { color: var(--warning); }
.kind-closing .caution { color: var(--destructive); }

time { flex: none; display: grid; width: 38px; padding: 3px 0; border: 1px solid var(--border); border-radius: 7px; text-align: center; font-weight: 700; line-height: 1.15; }
time small { color: inherit; font-size: 10px; }
.kind-nonrefundable time { border-color: var(--warning-mark); background: var(--warning-soft); color: var(--warning); }
.kind-closing time { border-color: transparent; background: light-dark(#232f55, #b4c1f0); color: var(--card); }
