.forecast-panel { container-type: inline-size; padding: 0.6rem 0.6rem 0.5rem 1.9rem; border: 1px solid var(--hairline); border-radius: 14px; background: #060c1c99; direction: ltr; user-select: none }
.ways { display: grid; grid-template-columns: 1fr auto 1fr; align-items: baseline; margin-bottom: 0.3rem; color: var(--mist); font-size: 0.75rem }
.ways :last-child { text-align: end }
h3 { color: var(--gold-light); font-size: 1.05rem }

/* While planning, the title names the position, and is lit as the selected line is. */
.planning { border-color: var(--blueprint) }
.planning .ways { white-space: nowrap }
.planning h3 { margin-inline: 0.25rem; padding-inline: 0.5em; border-radius: 1rem; box-shadow: inset 0 0 0 1px var(--blueprint); color: var(--blueprint); font-weight: bold; white-space: nowrap }
.ahead { background: #7fd4ff17 }
.ahead h3 { background: var(--blueprint); color: var(--night) }
.finished .plot { cursor: default }

.plot { position: relative; cursor: pointer; touch-action: pan-y }
svg { display: block; width: 100%; overflow: visible; pointer-events: none }

.lane { height: clamp(1.55rem, 7svh - 1.45rem, 2.6rem) }
.lane text { fill: var(--tint); font: bold 0.95rem var(--font-heading); text-anchor: middle; dominant-baseline: central }
.track { stroke: var(--tint); opacity: 0.28 }
.rest { fill: var(--tint); opacity: 0.35; translate: 0 -6px }
.aligned .rest { fill: var(--gold); opacity: 1 }
circle { fill: var(--tint) }
.aimed { stroke: white; stroke-width: 3; filter: drop-shadow(0 0 6px var(--tint)) }

.needles { position: absolute; inset: 0; height: 100%; stroke-width: 2 }
.now { stroke: #ffffff47 }
.hinted { stroke: var(--gold-light); stroke-dasharray: 5 3 }
.aim { stroke: white }

.ruler { height: 1.4rem }
.ruler line { stroke: var(--mist); opacity: 0.55 }
.ruler text { fill: var(--mist); font-size: 0.7rem; text-anchor: middle }

/* Its height doesn't depend on its words, since the plan and the tools may be below it. */
.caption { display: grid; place-content: center; height: 2.4rem; margin: 0.3rem 0 0 -1.3rem; padding-inline: 0.6rem; text-wrap: balance; color: var(--mist); font-size: 0.82rem; line-height: 1.35; text-align: center }

@container (width < 19rem) {
  .planning .ways { font-size: 3.9cqi }
  .planning h3 { font-size: 5.2cqi }
}

@container (width < 16.5rem) {
  .caption { height: 3.35rem }
}
