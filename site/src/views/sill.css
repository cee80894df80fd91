.sill { position: relative; overflow: hidden; border-radius: var(--radius) var(--radius) 0 0 }
svg { display: block; width: 100% }
.foliage { position: absolute; inset: 0; pointer-events: none; will-change: transform }

.paint { fill: color-mix(in srgb, #e9e0cd var(--daylight), #555876) }
.board { fill: color-mix(in srgb, #c9a678 var(--daylight), #54495a) }
.edge { fill: color-mix(in srgb, #9c7950 var(--daylight), #3d3548) }
.paint, .board, .edge { transition: fill var(--hour) linear }

.fanlight { fill: #cfe4ff22; stroke: color-mix(in srgb, #cfc3a9 var(--daylight), #9a99ab); stroke-width: 4; transition: transform 0.5s }
.ajar .fanlight { transform: scale(1.02, 0.6) }
.wide .fanlight { transform: scale(1.05, 0.2) }

.draft {
  fill: none;
  stroke: #bfe9ff;
  stroke-width: 1.5;
  stroke-linecap: round;
  stroke-dasharray: 26 74;
  opacity: 0;
  transition: opacity 0.5s;
}

.ajar .draft { opacity: 0.22; animation: drift 3s linear infinite var(--motion) }
.wide .draft { opacity: 0.5; animation: drift 1.4s linear infinite var(--motion) }

@keyframes drift { from { stroke-dashoffset: 100px } }

.blind { transition: transform 0.6s, opacity 0.6s }
.blind.bare { transform: scaleY(0) }
.blind.gauze { opacity: 0.42 }
.blind.linen { opacity: 0.85 }
.cloth { fill: color-mix(in srgb, #efe3c6 var(--daylight), #565878); transition: fill var(--hour) linear }
.weave { stroke: #5a4a2a33; stroke-width: 200; stroke-dasharray: 1 5 }
.hem { fill: #8a6f48 }

.potted { cursor: pointer; pointer-events: auto }
.moonjar { --clay: #b9694a }
.turncoat { --clay: #d9cdb6 }
.tippler { --clay: #c98f45 }
.thimble { --clay: #4d7b93 }
.clay { fill: var(--clay) }
.rim { stroke: #0003 }
.damp { fill: #1a1c3899; transition: opacity var(--hour) }
.shine { fill: #fff2 }
.soil { fill: #33261e }
.shadow { fill: #0004 }
.selected { stroke: var(--primary); stroke-width: 2.5 }

.drifting-carbon {
  fill: none;
  stroke: var(--carbon);
  stroke-width: 4;
  stroke-linecap: round;
  stroke-dasharray: 0 50;
  animation: drift 3s linear infinite var(--motion);
}
