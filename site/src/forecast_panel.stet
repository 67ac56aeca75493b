// Draws the forecast chart, on which a long turn can be tried out, and then made or planned.
import ./aiming
import ./chart { Row }
import ./game
import ./picking
import ./planning
import ./words

pub view ForecastPanel(...section) {
  live picker = picking.picker()

  <section
    class="forecast-panel"
    class.planning={planning.is_on}
    class.ahead={aiming.from_line > 0}
    class.finished={aiming.viewpoint.is_open()}
    aria-label={
      if aiming.from_line > 0 { "Forecast after line {aiming.from_line}" } else { "Forecast" }
    }
    ...
  >
    <div class="ways" aria-hidden="true">
      <span>"← counterclockwise"</span><Title/><span>"clockwise →"</span>
    </div>
    <div
      class="plot"
      on.pointerdown={@picker.press(event)}
      on.pointermove={@picker.move(event)}
      on.pointerup={@picker.release(event)}
      on.pointerleave={@picker.leave(event)}
      on.pointercancel={@picker.cancel()}
      on.lostpointercapture={@picker.lose(event)}
    >
      for row in aiming.chart.rows { <Lane row={row}/> }
      <Needles/>
    </div>
    <Ruler/>
    <Caption/>
  </section>
}

view Title() {
  <h3>
    if not planning.is_on {
      "Forecast"
    } else if aiming.from_line == 0 {
      "Real wheels"
    } else {
      "After line {aiming.from_line}"
    }
  </h3>
}

view Lane(row: Row) {
  (from, to) = (row.outlook.rest_from, row.outlook.rest_to)
  (left, right) = aiming.chart.band(from, to)

  <svg
    class="lane tint-{row.index + 1}"
    class.aligned={row.is_aligned}
    role="img"
    aria-label={
      if aiming.viewpoint.is_open() {
        "Wheel {words.letter(row.index)} is set."
      } else {
        words.outlook(row)
      }
    }
  >
    <text x="-14" y="50%">{words.letter(row.index)}</text>
    <line class="track" x1="0" x2="100%" y1="50%" y2="50%"/>
    <rect class="rest" x="{left}%" width="{right - left}%" y="50%" height="12" rx="3"/>
    for clicks in row.landings
        if not aiming.viewpoint.is_open() and (clicks < from or clicks > to) {
      <circle
        class.aimed={aiming.aim == clicks}
        cx="{aiming.chart.percent(clicks)}%"
        cy="50%"
        r="5"
      />
    }
  </svg>
}

view Needles() {
  <svg class="needles" aria-hidden="true">
    <Needle class="now" clicks={0}/>

    // A hint is about the real safe.
    if aiming.from_line == 0
        and game.hint is some(hint)
        and hint.clicks.abs() <= aiming.chart.span {
      <Needle class="hinted" clicks={hint.clicks}/>
    }
    if aiming.aim is some(clicks) { <Needle class="aim" clicks={clicks}/> }
  </svg>
}

view Needle(clicks: Int, ...line) {
  x = "{aiming.chart.percent(clicks)}%"
  <line ... x1={x} x2={x} y2="100%"/>
}

view Ruler() {
  <svg class="ruler" aria-hidden="true">
    for clicks in -aiming.chart.span..=aiming.chart.span {
      x = "{aiming.chart.percent(clicks)}%"
      <line x1={x} x2={x} y2={if clicks % 5 == 0 { 7 } else { 3 }}/>
      if clicks % 5 == 0 { <text x={x} y="19">"{clicks.abs()}"</text> }
    }
  </svg>
}

view Caption() {
  <p class="caption">
    if aiming.aim is some(clicks) and aiming.preview is some(after) {
      {words.outcome(aiming.viewpoint, clicks, after)}
    } else if aiming.viewpoint.is_open() {
      "The safe would be open by here, so there’s nothing to pick."
    } else if planning.is_on {
      "A dot sets its wheel, and a band leaves it still. Pick a spot to put that turn in the plan."
    } else {
      "A dot sets its wheel, and a band leaves it still. Pick a spot to turn the dial that far."
    }
  </p>
}
