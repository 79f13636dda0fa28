.impact {
  flex: none; display: grid; gap: 10px; margin: 12px; padding: 16px; border-radius: 12px;
  background: #15291f; color: var(--foreground); box-shadow: 0 6px 24px #0003;
  max-height: 60dvh; overflow-y: auto; container-type: scroll-state;
}

/* Many phases make a long card, which scrolls under its buttons. */
footer { position: sticky; bottom: -16px; margin-block: -6px -16px; padding-block: 6px 16px; background: inherit; }
@container scroll-state(scrollable: bottom) { footer { box-shadow: 0 -1px #fff4, 0 -12px 12px #15291f; } }
@media (max-width: 1100px) { .impact { max-height: 42dvh; } }

h2 { margin: 0; font: 700 18px/1.2 var(--serif); overflow-wrap: anywhere; }
.effects { display: grid; gap: 5px; margin: 0; padding: 0 0 10px; border-bottom: 1px solid #fff2; font-size: 13px; }
.effects li { display: flex; gap: 8px; margin: 0; text-wrap: balance; }
.effects :global(svg) { flex: none; margin-top: 3px; }
.muted { font-weight: 400; }
