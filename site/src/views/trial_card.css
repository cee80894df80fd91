.trial { display: grid; gap: 0.5rem; margin: 0; padding-block: 0.6rem; scroll-margin: 6.5rem 0 0.5rem }
.bar { display: flex; flex-wrap: wrap; align-items: center; gap: 0.4rem 0.75rem }
.trials-left { margin-inline-end: auto }
p { margin: 0; font-size: 0.8rem; line-height: 1.3; color: var(--muted-foreground) }
.refusal { color: var(--alarm) }
hgroup { display: flex; flex-wrap: wrap; align-items: baseline; gap: 0 0.75rem; margin: 0 }
h2 { margin: 0; font-size: 1.2rem; color: var(--trial) }

.results { display: grid; grid-template-columns: repeat(4, minmax(0, 1fr)); gap: 0.4rem; margin: 0; padding: 0; list-style: none }

/* The results share their rows, so that each gauge can be read across. */
.result { display: grid; grid-row: span 4; grid-template-rows: subgrid; margin: 0; padding: 0.5rem; border: 1px dashed #ffffff40; border-radius: 8px }
.chosen { border-color: var(--trial); background: var(--muted) }
.result button { display: block; padding: 0; font: 1rem/1.25 var(--font-heading); text-align: start }
strong { font-weight: 400; color: var(--growth) }

.words { display: grid; gap: 0.25rem; align-content: start; justify-items: start }
.mark { padding: 0.05rem 0.45rem; border-radius: 1rem; background: var(--alarm); font-weight: 600; color: var(--background) }
.tip { color: var(--primary) }
.prospect { color: var(--carbon) }
.lost { color: var(--alarm) }
.stale :global(.tallies) { filter: grayscale(0.7) }

@media (width < 44rem), (62rem <= width < 78rem) {
  .results { grid-template-columns: repeat(2, minmax(0, 1fr)) }
}
