.case { position: relative; width: min(100%, var(--case-height) * var(--shape)); margin-inline: auto; user-select: none }
.case > svg { display: block; width: 100%; height: auto; border-radius: 4% }

.pane { fill: url(#pane); stroke: #a9dcff; stroke-opacity: 0.55; stroke-width: 3 }
.bevel { fill: none; stroke: #a9dcff; stroke-opacity: 0.2; stroke-width: 1.5 }
.glint { fill: white; opacity: 0.028 }
.bar-guide { fill: #a9dcff22; stroke: #a9dcff66; stroke-width: 1.5 }

.dial-rim, .knob { fill: url(#gold); stroke: var(--gold-dark); stroke-width: 1.5 }
.dial-face { transition: rotate var(--click-time) ease-out }
.enamel { fill: #0d1730; stroke: var(--gold-dark); stroke-width: 2 }
.dial-face line { stroke: var(--gold-light); stroke-width: 2.5; stroke-linecap: round }
.dial-face text { fill: var(--gold-light); font: 19px var(--font-heading); text-anchor: middle }
.lobe { fill: #c8962e; stroke: var(--gold-dark); stroke-width: 1.5 }
.knob-ring { fill: none; stroke: var(--gold-dark); stroke-width: 1.5; opacity: 0.6 }
.dial-mark { fill: white; stroke: var(--night); stroke-width: 2; stroke-linejoin: round }

.door { transform-origin: -116px 0 }
.door.swung { scale: -0.3 1 }
.rays { fill: url(#glow) }
.hatch { fill: #2a1530; stroke: url(#gold); stroke-width: 8 }
.prize { color: var(--gold-light); filter: drop-shadow(0 0 14px var(--gold)) }
.prize :global(svg) { width: 128px; height: 128px; stroke-width: 1.2; fill: #e9bb5840 }

@media (prefers-reduced-motion: no-preference) {
  .door.swung { transition: scale 800ms 600ms ease-in-out }
  .rays { animation: dawn 1.2s 800ms backwards, wheel 90s linear infinite }
}

@keyframes dawn { from { opacity: 0 } }
@keyframes wheel { to { rotate: 360deg } }
