.paints { position: absolute; width: 0; height: 0 }

.moonjar { --base: #28525f; --body: #7db8bd; --tip: #d5ecea; --bell: #ffd166 }
.turncoat { --base: #17492c; --body: #4da562; --tip: #b4e39a; --bell: #e5294f }
.tippler { --base: #143f3e; --body: #2f9a84; --tip: #a6ecc9; --bell: #9fe3ff }
.thimble { --base: #3d3566; --body: #9a8cce; --tip: #f0cdea; --bell: #fff3f8 }

/* A bad week overrides the kind's colors, so that it looks the same on every plant. */
.stunted { --base: #394038; --body: #7f8878; --tip: #a9b09f }
.scorched { --shoulder: #d9622f; --tip: #6b2412 }
.floppy { --base: #5c8a34; --body: #bfdf6e; --tip: #f0f7b4 }
.soggy { --base: #3a4022; --body: #7c7c34; --shoulder: #5e582a; --tip: #2e2719 }
.parched { --base: #6b5232; --body: #c9a670; --tip: #ecd8ae }

.base { stop-color: var(--base) }
.body { stop-color: var(--body) }
.shoulder { stop-color: var(--shoulder, color-mix(in srgb, var(--body) 70%, var(--tip))) }
.tip { stop-color: var(--tip) }

.blade { stroke: var(--base); stroke-width: 0.8; vector-effect: non-scaling-stroke }
.markings { fill: none; stroke: #fff4; stroke-width: 3; stroke-linecap: round }
.markings.floppy { stroke: #6f9c3c88 }
.markings.scorched { stroke: #6b2412aa; stroke-width: 5 }
.markings.soggy { stroke: #1c170e99; stroke-width: 9 }
.markings.parched { stroke: #6b5232aa; stroke-width: 2.5 }

.unborn { fill: none; stroke: var(--muted-foreground); stroke-width: 1.5; stroke-dasharray: 4 5 }

.leaf { transition: opacity 0.2s }
.faded { opacity: 0.13 }

.stalk { fill: none; stroke: #5d7d58; stroke-width: 3.5; stroke-linecap: round }
.thin { stroke-width: 1.5 }
.bell { fill: var(--bell); stroke: #4a2238; stroke-width: 0.9 }
.flowers { animation: rise 1.5s ease-out }

@keyframes rise { from { transform: scale(0.1) } }
