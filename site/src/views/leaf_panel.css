.leaf-panel { display: grid; gap: 0.6rem; align-content: space-between; margin: 0 }
hgroup { display: flex; flex-wrap: wrap; align-items: baseline; gap: 0 0.75rem; margin: 0 }
h2 { margin: 0; font-size: 1.5rem }
hgroup p { margin: 0; font-size: 0.82rem; color: var(--muted-foreground) }

figure { position: relative; margin: 0 }
.air { display: block; padding-bottom: 0.3rem; font-size: 0.78rem; color: var(--muted-foreground) }
figure button { position: absolute; top: -0.5rem; right: 0 }

/* There's always room for two lines, so that the panel doesn't jump as the words change. */
figcaption { min-height: 2.8em; margin-top: 0.5rem; font-size: 0.92rem; line-height: 1.4; color: var(--foreground) }

.chart-title { display: flex; gap: 0.6rem; margin: 0.2rem 0 0.35rem; font-size: 0.78rem; color: var(--muted-foreground) }
.chart-title strong { color: var(--foreground) }

.gauges { display: grid; grid-template-columns: repeat(3, 1fr); gap: 1rem; margin: 0 }

.gauges > div {
  display: block;
  padding-bottom: 0.5rem;
  background: linear-gradient(to right, var(--color) var(--filled), #ffffff22 0) bottom / 100% 4px no-repeat;
}

dt { font-size: 0.75rem; color: var(--color) }
dd { margin: 0; font-size: 1rem; font-variant-numeric: tabular-nums; white-space: nowrap }

/* A trial is framed, so that it can't be taken for the real plant. */
.in-trial { display: grid; gap: 0.6rem; margin: 0 -0.35rem; padding: 0.5rem 0.6rem; border: 2px dashed var(--trial); border-radius: 8px }
.in-trial header { display: flex; align-items: center; justify-content: space-between; gap: 0.5rem; margin: 0 }
.in-trial button { flex: none }
.banner { margin: 0; font-size: 0.85rem; line-height: 1.3 }
.banner strong { color: var(--trial) }
.banner em { font-style: normal; font-weight: 600; color: var(--alarm) }

/* The results make the window's column tall, and the leaf stays in sight beside them. */
@media (width >= 62rem) {
  .leaf-panel:has(.in-trial) { position: sticky; top: 0.5rem; align-self: start }
}

@media (width < 75rem) {
  .leaf-panel { gap: 1rem; align-content: start }
}

@media (width < 40rem) {
  figcaption { min-height: 4.2em }
}
