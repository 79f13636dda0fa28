.side-panel {
  position: sticky; top: 0; height: 100dvh; display: flex; flex-direction: column;
  border-left: 1px solid var(--border); background: var(--card);
}

.details { flex: 1; min-height: 0; padding: 18px; overflow-y: auto; }

@media (max-width: 1100px) {
  .side-panel { inset: auto 0 0; z-index: 5; height: auto; max-height: 62dvh; border: 0; box-shadow: 0 0 24px #0004; }

  /* With no parcel open, the dates follow the board, and only the latest change stays in view. */
  .side-panel:has(.idle) { display: contents; }
  .idle { background: var(--card); }
  .latest { position: sticky; bottom: 12px; z-index: 5; width: min(100%, 420px); margin-left: auto; }
}
