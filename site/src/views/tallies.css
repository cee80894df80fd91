.tallies { display: grid; grid-template-columns: repeat(auto-fit, minmax(min(8.6rem, 100%), 1fr)); align-content: start; gap: 0.4rem 1.25rem; margin: 0 }

/* Each gauge has a bar along its foot, with a tick at the limit. */
.tallies > div {
  --color: var(--breath);

  display: block;
  padding-bottom: 0.6rem;
  background:
    linear-gradient(var(--foreground) 0 0) var(--limit) 100% / 2px 8px no-repeat,
    linear-gradient(to right, var(--color) var(--filled), #ffffff22 0) left 0 bottom 2px / 100% 4px no-repeat;
}

.tallies > .broken { --color: var(--alarm) }
dt { font-size: 0.75rem; line-height: 1.2; color: var(--foreground) }
dd { display: flex; flex-wrap: wrap; align-items: baseline; justify-content: space-between; gap: 0 0.3rem; margin: 0; line-height: 1.3 }
dd b { font-size: 0.9rem; font-weight: 600; font-variant-numeric: tabular-nums; color: var(--color) }
small { font-size: 0.72rem; color: var(--muted-foreground) }

.settings { margin: 0; font-size: 0.78rem; line-height: 1.35; color: var(--muted-foreground) }
.settings span { white-space: nowrap }
.settings b { font-weight: 400; color: var(--foreground) }
