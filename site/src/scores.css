.score { display: grid; place-items: center; flex: none; width: 4em; height: 4em; font-weight: 700 }
.score.large { font-size: clamp(1.15rem, 4vw, 1.9rem) }
.score > * { grid-area: 1 / 1 }
svg { width: 100%; height: 100%; rotate: -90deg }
circle { fill: none; stroke: var(--border); stroke-width: 3.2 }
.arc { stroke: var(--both) }

.sides { display: grid; gap: .35rem; font-size: .875rem }
.sides > div { display: grid; grid-template-columns: 5.2em 1fr 2.8em; align-items: center; gap: .5rem }
b { text-align: end; font-variant-numeric: tabular-nums }
progress { width: 100%; height: .5rem; border-radius: 1rem }
progress::-webkit-progress-bar { height: .5rem; border-radius: 1rem }
progress::-webkit-progress-value { height: .5rem; border-radius: 1rem; background: var(--side) }
progress::-moz-progress-bar { background: var(--side) }

ul.examples { grid-template-columns: repeat(auto-fit, minmax(16rem, 1fr)) }
