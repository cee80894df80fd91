.labels {
  display: grid;
  grid-template-columns: repeat(4, minmax(0, 1fr));
  gap: 0;
  border: 0;
  border-radius: 0 0 var(--radius) var(--radius);
  background: var(--card);
  box-shadow: none;
}

.labels :global([role="tab"]) { display: block; height: auto; margin: 0; padding: 0.5rem 0.8rem 0.65rem; border-radius: 0 }
.labels :global([aria-selected="true"]) { background: var(--accent) }

.label { display: grid; grid-template-columns: 1fr auto; align-items: baseline; gap: 0.35rem 0.2rem; text-align: start }
.store, .weeks { grid-column: 1 / -1 }
strong { font: 1.1rem/1.2 var(--font-heading); color: var(--foreground) }
.doing { font-size: 0.75rem; font-weight: 400; color: var(--muted-foreground) }
.night_breathing, .day_breathing { color: var(--breath) }
.too_thirsty, .too_cold, .too_dry { color: var(--alarm) }

.store { height: 6px; overflow: hidden; border-radius: 3px; background: #ffffff22 }
.store span { display: block; height: 100%; background: var(--carbon); transition: width var(--hour) linear }

.weeks { display: grid; grid-template-columns: repeat(12, 1fr); gap: 2px; width: 100% }
.weeks span { aspect-ratio: 1; max-width: 11px; border-radius: 70% 0; background: var(--growth, #ffffff18) }

@media (width < 80rem) {
  .label { grid-template-columns: 100% }
}

@media (width < 40rem) {
  .labels :global([role="tab"]) { padding-inline: 0.35rem }
  strong { font-size: 1rem }
  .doing { font-size: 0.7rem }
}
