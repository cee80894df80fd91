.sill { display: block; width: 100%; border-radius: var(--radius) var(--radius) 0 0 }
.paint { fill: #e9e0cd }
.board { fill: #c9a678 }
.edge { fill: #9c7950 }
.dusk { fill: #171c40; transition: opacity var(--hour) linear }

.fanlight { fill: #cfe4ff22; stroke: #9d9aa2; stroke-width: 4; transition: transform 0.5s }
.ajar .fanlight { transform: scale(1.02, 0.6) }
.wide .fanlight { transform: scale(1.05, 0.2) }

.draft {
  fill: none;
  stroke: #bfe9ff;
  stroke-width: 1.5;
  stroke-linecap: round;
  stroke-dasharray: 26 74;
  opacity: 0;
  transition: opacity 0.5s;
}

.ajar .draft { opacity: 0.22; animation: drift 3s linear infinite }
.wide .draft { opacity: 0.5; animation: drift 1.4s linear infinite }

@keyframes drift { from { stroke-dashoffset: 100px } }
