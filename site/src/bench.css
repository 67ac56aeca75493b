.briefing { display: grid; gap: 0.3rem }
.eyebrow { color: var(--gold); font-size: 0.75rem; letter-spacing: 0.16em; text-transform: uppercase }
h2 { font-size: 2rem; line-height: 1.15 }
.lesson { color: var(--mist); font-size: 0.98rem; line-height: 1.45 }

.score { display: grid; grid-template-columns: 1.4fr 0.7fr 1.1fr; gap: 0; margin: 0; padding-block: 0.55rem; border-block: 1px solid var(--hairline) }
.score div { display: flex; flex-direction: column-reverse; align-items: center }
.score div + div { border-inline-start: 1px solid var(--hairline) }
dt { color: var(--mist); font-size: 0.78rem }
dd { margin: 0; color: var(--gold-light); font: 1.7rem / 1.15 var(--font-heading); font-variant-numeric: lining-nums }
.over-par { color: #ff9d9d }

.turn-log { display: flex; flex-wrap: wrap; gap: 0.35rem; align-items: center; min-height: 1.8rem; margin: 0; padding: 0; list-style: none; font-size: 0.9rem }
.turn-log li { display: flex; gap: 0.3rem; align-items: center; margin: 0; padding: 0.15rem 0.6rem; border: 1px solid var(--hairline); border-radius: 1rem; font-variant-numeric: tabular-nums }
.turn-log li:last-child { border-color: var(--gold); color: var(--gold-light) }

.tools { display: grid; grid-template-columns: repeat(2, 1fr); gap: 0.5rem }
.tools button { padding-inline: 0.4rem; touch-action: manipulation }

/* An empty status takes no room, but has to stay on the page if its next message is to be read out. */
.advice:not(:has(p)) { position: absolute }
.hint { margin: 0; padding: 0.45rem 0.75rem; border-inline-start: 3px solid var(--gold); border-radius: 6px; background: #e9bb581c; color: var(--gold-light); font-size: 0.9rem }

@media (30rem <= width < 56rem), (width >= 72rem) {
  .tools { grid-template-columns: repeat(4, auto) }
}
