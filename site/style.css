@import "stet/look";

@palette { color: #9fdcb4 }

/* Each substance has one color, wherever it's drawn or named. */
:root {
  --carbon: #f59ac6;
  --sugar: #ffd166;
  --water: #6cc3f5;
  --breath: #9fdcb4;
  --alarm: #ffab80;
  --trial: #c9b8ff;
  --radius: 10px;
  --font-heading: "Iowan Old Style", "Palatino Linotype", Palatino, Georgia, serif;
}

/* So does each kind of week. */
.plump { --growth: #6fd39a }
.stunted { --growth: #9ba392 }
.scorched { --growth: #f0794a }
.floppy { --growth: #e3ef7c }
.soggy { --growth: #a19a45 }
.parched { --growth: #e0bd8a }

/* The room is always dark, so that the page doesn't flash as the days go by. */
html, body { background: #0e1322 }

.page {
  --background: #0e1322;
  --card: #171e33;
  --popover: #222b47;
  --muted: #222b47;
  --secondary: #222b47;
  --accent: #2c3657;
  --border: #2c3657;
  --foreground: #eeeadf;
  --muted-foreground: #a7b0c8;
  --primary: #9fdcb4;
  --primary-foreground: #0e1f17;

  max-width: 92rem;
  margin: 0 auto;
  padding: 0 1.25rem 2rem;
  color: var(--foreground);
}

/* Whatever changes by the hour glides for this long, which matches the clock's pace. */
.page.slow { --hour: 800ms }
.page.fast { --hour: 160ms }

/* Rain, drafts and drifting carbon stop with the clock, so that a waiting page costs nothing. */
.page { --motion: paused }
.page.playing { --motion: running }

h1, h2, h3 { font-family: var(--font-heading); font-weight: 400; letter-spacing: 0 }
h1 { margin: 0; font-size: 1.7rem }
.page > header p { margin: 0; font-size: 0.85rem; color: var(--muted-foreground) }
h1 em { color: var(--carbon) }

.page > header {
  display: flex;
  flex-wrap: wrap;
  align-items: center;
  justify-content: space-between;
  gap: 0.5rem 1.5rem;
  padding: 0.75rem 0;
}

button:not(.primary, .danger, .plain, .link, .ghost, [role="tab"], .segmented *), .segmented { background-color: var(--muted) }
button:not(.primary, .danger, .plain, .link, [role="tab"], :disabled, [aria-pressed="true"]):hover { background-color: var(--accent) }
.segmented [aria-pressed="true"] { background: #dfe6f7; color: var(--background) }

main { display: grid; grid-template-columns: minmax(0, 7fr) minmax(0, 5fr); gap: 1rem }
.card { padding: 0.8rem 1rem; border: 0; border-radius: var(--radius); background: var(--card); box-shadow: none }
.scene { position: relative }
.window { display: grid; grid-template-columns: minmax(0, 1fr); gap: 0.5rem; align-content: start }

.page > footer { display: flex; align-items: center; justify-content: space-between; gap: 1rem; margin-top: 1rem }
.page > footer p { margin: 0; font-size: 0.8rem; color: var(--muted-foreground) }
.page > footer button { flex: none }

@media (width < 62rem) {
  main { grid-template-columns: minmax(0, 1fr) }

  /* The clock stays in reach while the page scrolls. */
  .page > header { display: contents }
  .page > header hgroup { padding-top: 0.75rem }
}

@media (width < 40rem) {
  .page { padding-inline: 0.6rem }
  .card { padding-inline: 0.7rem }
}

@media (prefers-reduced-motion: reduce) {
  .page * { animation: none !important; transition: none !important }
}
