.impact {
  flex: none; display: grid; gap: 10px; margin: 12px; padding: 16px; border-radius: 12px;
  background: #15291f; color: var(--foreground); box-shadow: 0 6px 24px #0003;
}

h2 { margin: 0; font: 700 18px/1.2 var(--serif); overflow-wrap: anywhere; }
.effects { display: grid; gap: 5px; margin: 0; padding: 0 0 10px; border-bottom: 1px solid #fff2; font-size: 13px; }
.effects li { display: flex; gap: 8px; margin: 0; text-wrap: balance; }
.effects :global(svg) { flex: none; margin-top: 3px; }
.muted { font-weight: 400; }
