.parcel-form { width: 720px; max-width: calc(100vw - 20px); }
h3 { margin: 0; padding-top: 14px; border-top: 1px solid var(--border); font-size: 15px; }
.fields :global(input), select { width: 100%; min-width: 0; }

.fields { display: grid; grid-template-columns: 1fr 1fr; gap: 10px; align-items: start; }
.basics { grid-template-columns: 3fr 2.5fr 1.2fr 3fr; }
.stages { grid-template-columns: repeat(5, 1fr); }
.stage { display: grid; gap: 6px; }
.stage b { padding: 4px 8px; border-radius: 5px; font-size: 12px; }
.mistake { display: grid; gap: 2px; }
.deposit { grid-template-columns: 1fr 1fr 1fr auto; }
.deposit button { margin-top: 26px; }

@media (max-width: 640px) {
  .basics, .deposit { grid-template-columns: 1fr 1fr; }
  .stages { grid-template-columns: repeat(3, 1fr); }
}
