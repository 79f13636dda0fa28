h3 { margin: 0; padding-top: 14px; border-top: 1px solid var(--border); font-size: 15px; }
.fields :global(input), select { width: 100%; min-width: 0; }

.fields { display: grid; grid-template-columns: 1fr 1fr; gap: 10px; align-items: start; }
.cell { display: grid; grid-template-columns: minmax(0, 1fr); align-content: start; }
.cell > :global(.field-error) { margin: 5px 0 0; overflow-wrap: anywhere; }
.basics { grid-template-columns: 3fr 2.5fr 3fr; }
.stages { grid-template-columns: repeat(4, 1fr); }
/* The stages share their rows, so a reason under one's months pushes all the costs down alike. */
.stage { display: grid; grid-row: span 3; grid-template-rows: subgrid; gap: 6px; }
.stage b, .phase b { padding: 4px 8px; border-radius: 5px; font-size: 12px; }
.phases { display: grid; gap: 10px; outline: none; }
.phase { grid-template-columns: 76px 1fr 1fr 1fr 1.5fr 36px; }
.phase b { margin-top: 31px; }
.phase .lots { grid-column: 3; }
.mistake { display: grid; gap: 2px; }
.deposit { grid-template-columns: 1fr 1fr 1fr auto; }
.deposit button, .phase button { margin-top: 26px; }

@media (max-width: 640px) {
  .basics, .stages, .phase, .deposit { grid-template-columns: 1fr 1fr; }
  .phase { row-gap: 6px; }
  .phase b { grid-area: 1 / 1 / 2 / -1; align-self: center; margin: 0; }
  .phase:has(button) b { margin-right: 44px; }
  .phase button { grid-area: 1 / 2; justify-self: end; margin: 0; }
  .phase .lots { grid-column: auto; }
  .phase:first-child .lots { grid-column: 1 / -1; }
}
