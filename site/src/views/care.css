.care { display: flex; flex-flow: row wrap; gap: 0.75rem 1.25rem; margin: 0 }
.care > div { display: grid; flex: 1 1 auto; gap: 0.4rem; align-content: start; margin: 0 }
h3 { display: flex; align-items: center; gap: 0.35rem; margin: 0; font: 600 0.85rem/1.3 var(--font-sans) }
p { display: flex; align-items: center; gap: 0.6rem; min-height: 1.8rem; margin: 0; font-size: 0.8rem; color: var(--muted-foreground) }
.sodden { color: var(--water) }

/* These words change as the clock runs, so they mustn't set the width of their column. */
.breath-note { flex: 1; contain: inline-size }
.coming { color: var(--carbon) }
