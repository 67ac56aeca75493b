.switch { display: flex; gap: 0.5rem; align-items: center; margin-block: -0.5rem; padding-block: 0.4rem; color: var(--mist); font-size: 0.9rem; cursor: pointer }
.switch:has(:checked) { color: var(--blueprint) }
.switch input:checked { background-color: var(--blueprint) }

.plan-panel { container-type: inline-size; padding: 0.5rem; border: 1px solid var(--hairline); border-radius: 14px; background: #060c1c99; font-size: 0.88rem }
button, .plan-panel input { height: var(--plan-row); min-height: 0; padding: 0 0.55rem; border-radius: 7px; touch-action: manipulation }
button { gap: 0.35rem; font-size: inherit }
.plan-panel input { width: 2.75rem; padding: 0; background: var(--night); text-align: center; font-variant-numeric: tabular-nums }

.controls { display: flex; flex-flow: row wrap; gap: 0.4rem 0.75rem; justify-content: space-between; min-width: 0; margin: 0 0 0.4rem; padding: 0; border: 0 }
form, .actions { display: flex; flex-flow: row wrap; gap: 0.35rem; margin: 0 }
.plan-panel form input { width: 3.75rem }
.add { min-width: 6.25rem }

/* Its height is fixed, so that nothing moves from under the pointer as lines come and go. Part
   of a seventh line shows that there are more. */
.lines { position: relative; height: calc(7.4 * (var(--plan-row) + 4px)); overflow-y: auto; outline: none; scrollbar-width: thin }
ol { margin: 0; padding: 0; list-style: none }
li { display: flex; gap: 0.35rem; align-items: center; margin: 0; padding: 2px; border-radius: 9px }
li > :not(.reading) { flex: none }
.lines button { outline-offset: -2px }
.origin { display: block; width: 100%; margin-block: 0 4px; border-radius: 9px; color: var(--mist); text-align: start }
.origin:not(.selected, :hover) { background: none }
.selected { background: #7fd4ff24; box-shadow: inset 0 0 0 1px var(--blueprint) }
.origin.selected { color: white }
.blank { margin: 2.5rem 1.5rem 0; color: var(--mist); text-align: center; text-wrap: balance }

.line-number { width: var(--plan-row); padding: 0; border: 1px solid var(--hairline); border-radius: 50%; color: var(--mist); text-align: center }
.selected .line-number { background: var(--blueprint); color: var(--night); font-weight: bold }
.direction { justify-content: start; width: 9.75rem }
.in-short { display: none }
.delete { width: var(--plan-row); padding: 0; color: var(--mist) }

.reading { display: flex; flex: 1; gap: 0 0.5rem; align-items: center; align-self: stretch; justify-content: space-between; min-width: 0; padding-inline: 0.3rem; cursor: pointer }
strong { color: var(--gold-light) }
em, .changes { color: var(--mist) }
.changes { white-space: nowrap }
.over-par { color: #ff9d9d }

@container (width < 40rem) {
  .direction { width: 3.9rem; padding-inline: 0.4rem; gap: 0.25rem }
  .in-full { display: none }
  .in-short { display: inline }
}

@container (width < 30rem) {
  .controls, .lines { --plan-row: 2.25rem }
  form, .actions { flex: 1 1 100% }
  .add, .actions button { flex: 1 }
  li { gap: 0.25rem }
  .line-number, .delete { width: 1.9rem }
  .line-number { border-radius: 7px }
  .plan-panel li input { width: 2.4rem }
  .reading { flex-direction: column; padding-inline: 0.2rem 0; align-items: start; justify-content: center; font-size: 0.82rem; line-height: 1.25 }
}
