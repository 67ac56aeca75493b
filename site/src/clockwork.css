.turning { transition: rotate var(--click-time) ease-out }

.disc { fill: var(--tint); fill-opacity: 0.17; stroke: var(--tint); stroke-width: 2.5; stroke-linejoin: round }
.facets { fill: var(--tint); fill-opacity: 0.2; stroke: var(--tint); stroke-opacity: 0.45; stroke-linejoin: round }
.sheen { fill: url(#sheen); pointer-events: none }
.notch { fill: none; stroke: white; stroke-width: 5; stroke-linecap: round; stroke-linejoin: round }
.aligned .notch { stroke: var(--gold-light) }
.aligned .disc { fill-opacity: 0.36 }

.slot, .slot-edge { fill: none; stroke-linecap: round }
.slot-edge { stroke: var(--tint); stroke-width: 22 }
.slot { stroke: var(--night); stroke-width: 19 }
.slot-mark { fill: var(--tint) }

.pin path { fill: var(--tint); stroke: var(--night); stroke-width: 1 }
.pin circle { fill: var(--tint); stroke: white; stroke-width: 2 }

.hub { fill: var(--night); stroke: url(#gold); stroke-width: 4 }
.letter { fill: var(--tint); font: bold 24px var(--font-heading); text-anchor: middle; dominant-baseline: central }

.belt path { fill: none; stroke: var(--tint); stroke-linecap: round }
.belt .cord { stroke-width: 1.8; opacity: 0.6 }
.belt .beads { stroke-width: 5.5; stroke-dasharray: 0 18; opacity: 0.85; transition: stroke-dashoffset var(--click-time) ease-out }

/* A crossed belt is heavier, and edged in dark so that it stands out against a finger. */
.crossed .edging { stroke: var(--night); stroke-width: 10 }
.crossed .cord { stroke-width: 4.5; opacity: 1 }
.crossed .beads { stroke: white; stroke-width: 3.5 }

.bar.down { translate: 0 23px; transition: translate 280ms 200ms cubic-bezier(0.6, 0, 0.7, 1.4) }
.beam { fill: url(#gold); stroke: var(--gold-dark) }
.finger { fill: url(#gold-across) }
.lamp { fill: #3a2a0c; stroke: var(--gold-dark); stroke-width: 2 }
.lamp.lit { fill: var(--tint); stroke: white; filter: drop-shadow(0 0 9px var(--tint)) }

.ghost-notch { fill: var(--tint); stroke: white; stroke-width: 2.5; stroke-dasharray: 4 4; filter: drop-shadow(0 0 8px var(--tint)) }
.ghost-notch.landed { --tint: var(--gold); stroke-dasharray: none }
