.clock { display: flex; flex-wrap: wrap; align-items: center; gap: 0.5rem }
.time { display: grid; min-width: 6.8rem; margin: 0; line-height: 1.15 }
.time strong { font: 1.45rem/1.1 var(--font-heading); font-variant-numeric: tabular-nums lining-nums }
.time span { font-size: 0.8rem; color: var(--muted-foreground) }

/* These keep their width when their words change, so that nothing moves under the pointer. */
.play { min-width: 5.8rem }
.twilight { min-width: 7rem }
