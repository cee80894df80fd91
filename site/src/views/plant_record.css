.record { display: grid; grid-template-columns: 18rem minmax(0, 1fr); grid-column: 1 / -1; align-items: center; gap: 1rem 1.75rem }
.from-above { width: 100%; max-width: 20rem; margin: auto; overflow: visible; will-change: transform }
.from-above circle { fill: #0e1322; stroke: #2c3657; stroke-width: 2 }
.pages { display: grid; gap: 0.7rem }

hgroup { display: flex; flex-wrap: wrap; align-items: baseline; gap: 0 0.75rem; margin: 0 }
h2 { margin: 0; font-size: 1.5rem }
p { margin: 0 }
.progress, .ledger { font-size: 0.85rem; color: var(--muted-foreground) }

.weeks { display: grid; grid-template-columns: repeat(12, minmax(0, 1fr)); gap: 2px }
.week { display: grid; justify-items: center; align-content: start; gap: 0; padding: 0.3rem 0; border-radius: 8px; font-size: 0.78rem }
.week:enabled:hover { background: var(--muted) }
.week[aria-pressed="true"] { background: var(--accent); box-shadow: inset 0 0 0 1px var(--primary) }
.week :global(svg) { width: 100%; height: 4.6rem }
.week small { font-size: 0.72rem; color: var(--muted-foreground) }
.week span { color: var(--growth) }

.note { min-height: 3em; line-height: 1.5 }
em { color: var(--primary); font-style: normal }
b { font-weight: 600; color: var(--carbon) }
.of-sugar { color: var(--sugar) }

@media (width < 66rem) {
  .weeks { grid-template-columns: repeat(6, minmax(0, 1fr)) }
}

@media (width < 46rem) {
  .record { grid-template-columns: minmax(0, 1fr) }
  .week { font-size: 0.7rem }
}
