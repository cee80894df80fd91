.guide { width: min(54rem, 100vw - 1.5rem); max-width: none; background: var(--card) }
header { display: flex; align-items: center; justify-content: space-between }
h2 { margin: 0; font-size: 1.6rem }
h3 { display: flex; align-items: center; gap: 0.4rem; margin: 1rem 0 0.3rem; font-size: 1.15rem }
p { margin: 0; font-size: 0.9rem; line-height: 1.5; color: var(--muted-foreground) }
.of-carbon { color: var(--carbon) }
.of-sugar { color: var(--sugar) }
.of-water { color: var(--water) }

.cycle, ul { display: grid; grid-template-columns: repeat(auto-fit, minmax(14rem, 1fr)); gap: 0.25rem 1.5rem; margin: 0; padding: 0 }
ul { margin-top: 0.5rem; row-gap: 0.5rem }
li { display: grid; grid-template-columns: 2.2rem 1fr; align-items: center; gap: 0.5rem; margin: 0; font-size: 0.85rem; line-height: 1.35; color: var(--muted-foreground) }
strong { display: block; color: var(--growth) }
.breaths, .trials { row-gap: 0.6rem }
.keys { display: block; columns: 2; column-gap: 2.5rem; font-size: 0.85rem }
