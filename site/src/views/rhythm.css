.rhythm { position: relative }
svg { display: block; width: 100% }

/* The plot takes 480 of the picture's 560 units. */
input { position: absolute; inset: 0; width: calc(100% * 480 / 560); height: 100%; margin: 0; opacity: 0; cursor: ew-resize; touch-action: pan-y }
.rhythm:has(:focus-visible) { border-radius: 4px; outline: 2px solid var(--ring); outline-offset: 3px }

.night, .day { shape-rendering: crispEdges }
.night { fill: #0e1430 }
.day { fill: #2b4262 }
.glare { fill: #8c4130 }
.acid-bar { fill: var(--carbon); opacity: 0.85 }
.reserve { fill: none; stroke: var(--water); stroke-width: 2.5; stroke-linejoin: round; filter: drop-shadow(0 0 1px #000) }
.threshold { stroke: var(--water); stroke-dasharray: 2 4; opacity: 0.7 }
.cursor { fill: #fff2; stroke: #fff }

text { font-size: 11px }
.tick { fill: var(--muted-foreground) }
.full { fill: var(--carbon) }
.of-water { fill: var(--water) }
.open { fill: var(--breath); shape-rendering: crispEdges }
.made { fill: var(--sugar) }

@media (width < 40rem) {
  text { font-size: 12px }
}
