.bulletin { display: flex; align-items: center; justify-content: space-between; gap: 0.75rem; min-height: 2.3rem; padding: 0 0.25rem }
p { margin: 0; font-size: 0.86rem; line-height: 1.3; color: var(--muted-foreground) }
p strong { color: var(--foreground) }
.bulletin button { flex: none }
.unreadable { padding: 0.5rem 0.75rem; border-radius: 8px; background: var(--card); color: var(--alarm) }

.verdicts { position: absolute; inset: 16.5% 0 auto; z-index: 1; display: grid; grid-template-columns: repeat(4, minmax(0, 1fr)); margin: 0; padding: 0; list-style: none }
li { margin: 0; padding: 0 7%; animation: drop 0.35s ease-out }

.verdict { display: grid; justify-items: center; gap: 0; width: 100%; padding: 0.25rem 0.3rem; border-radius: 8px; background: #0e1322d9; text-align: center; line-height: 1.25 }
.verdict strong { font: 1.05rem/1.25 var(--font-heading); color: var(--growth) }
.verdict small { font-size: 0.75rem; color: var(--foreground) }

/* Over its own pane, a card needs no name, except for a screen reader. */
@media (width >= 40rem) {
  .name { position: absolute; overflow: hidden; width: 1px; height: 1px; clip-path: inset(50%) }
}

@media (width < 40rem) {
  .bulletin { min-height: 3.4rem }
  .verdicts { position: static; grid-template-columns: 1fr 1fr; gap: 0.4rem; margin-bottom: 0.4rem }
  li { padding: 0 }
  .verdict { height: 100%; background: var(--card) }
}

@keyframes drop { from { translate: 0 -0.5rem; opacity: 0 } }
