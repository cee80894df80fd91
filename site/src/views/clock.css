.clock { display: flex; flex-wrap: wrap; align-items: center; gap: 0.5rem }
.time { display: grid; min-width: 6.8rem; margin: 0; line-height: 1.15 }
.time strong { font: 1.45rem/1.1 var(--font-heading); font-variant-numeric: tabular-nums lining-nums }
.time span { font-size: 0.8rem; color: var(--muted-foreground) }

/* These keep their width when their words change, so that nothing moves under the pointer. */
.play { min-width: 5.8rem }
.twilight { min-width: 7rem }

@media (width < 62rem) {
  .clock { position: sticky; top: 0; z-index: 2; padding: 0.5rem 0; background: var(--background) }
  .time { margin-inline-end: auto }
}

@media (width < 40rem) {
  .clock { display: grid; grid-template-columns: 1fr 1fr 1fr; gap: 0.35rem }
  .time { grid-area: 1 / 1 / 2 / 3; display: flex; align-items: baseline; gap: 0.5rem }
  .clock :global(.segmented) { grid-area: 1 / 3 }
  .clock > button { min-width: 0; padding-inline: 0.3rem; font-size: 0.85rem }
}
