/* Both phone layouts. This sheet comes before the views' own, so each selector names `main` or
   `.page` to outrank theirs. */
@media
  (orientation: portrait) and (width < 34rem),
  (orientation: landscape) and (width >= 34rem) and (height < 32rem) {

  /* The name, the safe, the score and the forecast come first, as they do in the markup, and then
     these. The lesson only moves on a phone on its side. */
  main {
    --order-of-plan: 1;
    --order-of-tools: 2;
    --order-of-lesson: 3;
  }

  main .plan { order: var(--order-of-plan) }
  main :is(.tools, .advice, .turn-log) { order: var(--order-of-tools) }

  /* The plan is below the stars, and holds still while the safe opens. So they take just the
     forecast's room until then, and never less. */
  main.planning .victory { min-height: var(--forecast-height); align-content: safe center }
  main.planning .victory.opening { height: var(--forecast-height); overflow: clip; mask: linear-gradient(to top, transparent 0.75rem, black 3rem) }

  /* Upright, the plan is too far from the safe to watch a run. So while planning, the safe is
     pinned as the rest scrolls under it, and nothing is brought into sight behind it. */
  @media (orientation: portrait) {
    :root:has(main.planning) { --pinned-height: 50svh; scroll-padding-top: var(--pinned-height) }
    main.planning { --case-height: var(--pinned-height) }
    main.planning .bench { display: contents }
    main.planning .stage { position: sticky; top: 0; z-index: 1; backdrop-filter: blur(2rem) }
  }

  /* On its side, the safe stays in sight while the rest scrolls past beside it. */
  @media (orientation: landscape) {
    .page > header { min-height: 2.75rem }
    .page main { --case-height: calc(100svh - 4rem); grid-template: repeat(10, auto) 1fr / repeat(2, minmax(0, 1fr)); gap: 0 1rem; max-width: none }
    main :is(.bench, .heading) { display: contents }
    main :is(.bench, .heading) > *, main .plan { grid-column: 2; margin-bottom: 0.4rem }
    main .stage { position: sticky; top: 0.5rem; grid-area: 1 / 1 / -1 / 2; align-self: start }
    main .mode { grid-area: 1 / 2; margin-top: -0.3rem }
    main .plan { grid-row: auto }
    main :is(.eyebrow, .lesson) { order: var(--order-of-lesson) }

    main .heading h2 { grid-row: 1; padding-inline-end: 6.5rem; font-size: clamp(1rem, 2.5vw, 1.3rem) }
    main .tools { grid-template-columns: repeat(2, 1fr) }

    main .forecast-panel { padding-block: 0.4rem 0.2rem }
    main .lane { height: clamp(1.1rem, (100svh - 15rem) / 7, 1.55rem) }
    main .caption { margin-top: 0 }

    main .score { grid-template-columns: repeat(3, auto); padding-block: 0.15rem }
    main .score div { flex-direction: column; white-space: nowrap }
    main .score dd { font-size: 1.15rem }

    /* Only the window decides whether the score takes one line, so a count that grows moves nothing. */
    @media (width >= 40rem) {
      main .score div { flex-direction: row; gap: 0.4rem; align-items: baseline; justify-content: center }
    }
  }
}
