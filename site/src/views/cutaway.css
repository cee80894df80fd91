.cutaway {
  --air: #101736;
  --green: #2f7050;

  display: block;
  width: 100%;
  border-radius: 8px;
  background: var(--air);
  transition: background var(--hour);
}

.lit { --air: #27405e; --green: #63c467 }
.moonjar { --skin: #a5d3d3 }
.turncoat { --skin: #9bd68c }
.tippler { --skin: #6fcdb0 }
.thimble { --skin: #c6aee2 }

.flesh { fill: #1c3a36 }
.water { fill: #2d7db3; opacity: 0.7; transition: y var(--hour) linear }
.chlorophyll { fill: none; stroke: var(--green); stroke-width: 24; transition: stroke var(--hour) }
.skin { fill: none; stroke: var(--skin); stroke-width: 5; stroke-linejoin: round }
.stem { stroke: #5f9468; stroke-width: 20; stroke-linecap: round }
.vein { stroke: #d8f0cf44; stroke-width: 7; stroke-linecap: round }

.cell { fill: #12292d; stroke: #8cc9a0; stroke-width: 1.5 }
.vacuole { fill: var(--carbon); transition: opacity var(--hour) }
.dot { fill: #ffffff40; transition: r var(--hour), fill var(--hour) }
.filled { fill: var(--carbon) }
.frame { fill: #12292d; stroke: var(--sugar); stroke-width: 2; stroke-linejoin: round }
.ring .dot:not(.filled) { fill: var(--sugar) }
.sugar { fill: var(--sugar); stroke: #8a6410; stroke-width: 2; animation: arrive var(--hour) ease-out }

.gap { fill: var(--air); scale: 0 1; transition: scale 0.4s }
.guard { fill: #7fd18b; stroke: #1c3a36; stroke-width: 1.5; transition: translate 0.4s }
.open .gap { scale: 1 }
.open .left { translate: -7px }
.open .right { translate: 7px }

.flow { fill: none; stroke-linecap: round; stroke-dasharray: 0 22; animation: flow 0.7s linear infinite var(--motion) }
.carbon { stroke: var(--carbon); stroke-width: 7 }
.vapor { stroke: var(--water); stroke-width: 3.5; animation-duration: 1.1s }

.ray { stroke: #fff5; stroke-width: 3; stroke-linecap: round; stroke-dasharray: 15 7; animation: flow 0.7s linear infinite var(--motion) }
.used { stroke: var(--sugar) }
.burning { stroke: #ff6a45; stroke-width: 4.5 }

.captions path { fill: none; stroke: #fff7 }
text { fill: var(--breath); font-size: 13px; text-anchor: middle }
.of-sugar { fill: var(--sugar) }
.of-carbon { fill: var(--carbon) }
.of-water { fill: var(--water) }

@keyframes flow { from { stroke-dashoffset: 22px } }
@keyframes arrive { from { translate: 80px; opacity: 0 } }

@media (width < 40rem) {
  text { font-size: 16px }
}
