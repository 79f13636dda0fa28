.waiting { display: flex; height: 64px; border-bottom: 1px solid var(--input); }
.waiting div { flex: 1; min-width: 0; display: flex; align-items: end; justify-content: center; }
.waiting div:hover { background: var(--secondary); }
.waiting span { width: 88%; border-radius: 2px 2px 0 0; }
.ends { display: flex; justify-content: space-between; margin-top: -4px; font-size: 12px; }
