.rhythm { position: relative }
svg { display: block; width: 100% }

input { position: absolute; inset: 0; width: 100%; height: 100%; margin: 0; opacity: 0; cursor: ew-resize; touch-action: pan-y }

/* This part of a slider would take its value as a finger lands, even one that goes on to scroll. */
input::-webkit-slider-container { pointer-events: none }

/* A thumb that's one hour wide lands on the hour under the pointer, however narrow the hours are. */
input { appearance: none; padding: 0; border: 0 }
input::-webkit-slider-thumb { appearance: none; width: calc(100% / var(--columns)); border: 0 }
input::-moz-range-thumb { width: calc(100% / var(--columns)); border: 0 }

.rhythm:has(:focus-visible) { border-radius: 4px; outline: 2px solid var(--ring); outline-offset: 3px }

.night, .day { shape-rendering: crispEdges }
.plot { fill: #ffffff08 }
.night { fill: #0e1430 }
.day { fill: #2b4262 }
.glare { --key: #a54a33; fill: var(--key) }
.acid-bar { fill: var(--carbon); opacity: 0.85 }
.reserve { fill: none; stroke: var(--water); stroke-width: 2.5; stroke-linejoin: round; filter: drop-shadow(0 0 1px #000) }
.threshold { stroke: var(--key); stroke-width: 1.5 }
.thirst { --key: #fff; --stroke: dotted; stroke-dasharray: 2 3 }
.plenty { --key: #e3ef7c; --stroke: dashed; stroke-dasharray: 8 5 }
.cursor { fill: #fff2; stroke: #fff }

text { font-size: 11px }
.tick { fill: var(--muted-foreground) }
.of-carbon { --key: var(--carbon) }
.of-water { --key: var(--water) }
.open { --key: var(--breath); fill: var(--key); shape-rendering: crispEdges }
.made { --key: var(--sugar); fill: var(--key) }

.legend { display: flex; flex-wrap: wrap; gap: 0 0.9rem; margin: 0.2rem 0 0; padding: 0; list-style: none }
li { margin: 0; font-size: 0.75rem; color: var(--muted-foreground) }
li::before { content: ""; display: inline-block; width: 0.6em; height: 0.6em; margin-inline-end: 0.35em; border-radius: 2px; background: var(--key) }
.line::before { width: 1.6em; height: 0; border-top: 2px var(--stroke) var(--key); border-radius: 0; background: none; vertical-align: middle }

@media (width < 40rem) {
  text { font-size: 13px }
}
