.waiting { display: flex; height: 64px; border-bottom: 1px solid var(--input); }
.waiting div { flex: 1; min-width: 0; display: flex; align-items: end; justify-content: center; }
.waiting div:hover { background: var(--secondary); }
.waiting span { width: 88%; border-radius: 2px 2px 0 0; }
.waiting .stage-wait { background: repeating-linear-gradient(135deg, var(--muted-foreground) 0 1px, transparent 0 4px); }
.ends { display: flex; justify-content: space-between; margin-top: -4px; font-size: 12px; }
