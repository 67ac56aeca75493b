/* The page in one column, and in two if it's wide. A phone's layouts are in phones.css. */
.page { max-width: 100rem; margin-inline: auto; padding: 0 clamp(0.75rem, 2.5vw, 2rem) 1.25rem; outline: none }

header { display: flex; gap: 0.25rem; align-items: center; min-height: 3.75rem }
h1 { margin-inline-end: auto; color: var(--gold-light); font-size: clamp(1rem, 4.2vw, 1.4rem); letter-spacing: 0.02em }

header button { color: var(--mist) }
header button[aria-pressed]:not(:hover) { background: none }

/* The page never scrolls to follow a part that moves, and any spare room goes at its foot. */
main { display: grid; grid-template-columns: minmax(0, 1fr); gap: 0.9rem; align-content: start; max-width: 40rem; margin-inline: auto; overflow-anchor: none }
.bench { display: grid; grid-template-columns: minmax(0, 1fr); gap: 0.8rem; align-content: start }
.heading, .mode { grid-area: 1 / 1 }
.mode { place-self: start end }

@media (width >= 56rem) {
  main { grid-template: auto auto 1fr / minmax(0, 1fr) clamp(24rem, 38vw, 36rem); column-gap: 2.25rem; max-width: none }
  main, .bench { row-gap: clamp(0.6rem, 5svh - 1.4rem, 1.4rem) }
  .stage { grid-area: 1 / 1 / 3 / 2 }
  .heading, .mode { grid-area: 1 / 2 }
  .bench { grid-area: 2 / 2 / 4 / 3 }

  /* The safe makes room for the plan under it. */
  .planning { --case-height: max(20rem, 100svh - 9.75rem - 8.4 * var(--plan-row)) }
  .plan { grid-area: 3 / 1; align-self: start }
}
