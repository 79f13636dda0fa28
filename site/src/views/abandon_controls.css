h3 { margin: 0; font-size: 14px; }
button { justify-self: start; }
.walked-away { display: grid; grid-template-columns: 1fr auto; align-items: center; gap: 0 8px; }
label { font-size: 13px; }
small { grid-column: 1 / -1; }
small:not(:empty) { margin-top: 4px; }
