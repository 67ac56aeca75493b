// Draws the forecast chart, on which a long turn can be tried out, and then made or planned.
import browser
import ./aiming
import ./chart { Chart, Row }
import ./game
import ./planning
import ./presses { double_click_reach, double_click_time }
import ./scrolling
import ./winding
import ./words

// How near a landing has to be to catch the pointer, in pixels.
const mouse_snap = 6.0
const finger_snap = 14.0

live chart = Chart(aiming.viewpoint.train)

// How tall the forecast was when it was last drawn, in pixels.
pub var last_height = 0.0

fn measure(forecast: HTMLElement) {
  ResizeObserver(_ => @last_height = forecast.get_bounding_client_rect().height).observe(forecast)
}

fn aim(event: PointerEvent) {
  is_inside = 0.0 <= event.x <= event.width and 0.0 <= event.y <= event.height
  if not is_inside { return aiming.clear() }
  snap = (if event.touch { finger_snap } else { mouse_snap }) / event.width
  aiming.aim_at(@chart.turn_at(event.x / event.width, event.y / event.height, snap))
}

pub view ForecastPanel() {
  // The last pointer to go down on the chart. It alone aims, and letting it go makes the turn.
  var pressed_by: Int? = none

  // Where a turn has only just been started or stopped. A second press there means nothing more.
  var just_picked_x: F64? = none

  action allow_for_double_click(x: F64) {
    restart if running

    @just_picked_x = x
    await sleep(double_click_time)
    @just_picked_x = none
  }

  fn may_aim(event: PointerEvent) -> Bool { @pressed_by is none or @pressed_by == event.id }

  fn press(event: PointerEvent) {
    if event.button != 0 { return }
    if @just_picked_x is some(x) and (event.x - x).abs() <= double_click_reach { return }

    // The chart is still sliding, so this press can't have been aimed at a turn.
    if winding.is_under_way {
      winding.catch_dial()
      return allow_for_double_click(event.x)
    }

    // Nor can one that only stops the page.
    if (event.touch or event.pen) and scrolling.may_be_gliding { return }

    @pressed_by = event.id
    aim(event)
  }

  fn release(event: PointerEvent) {
    if @pressed_by != event.id { return }
    @pressed_by = none
    clicks = aiming.aim else return
    aiming.pick(clicks)
    allow_for_double_click(event.x)
  }

  <section
    class="forecast-panel"
    class.planning={planning.is_on}
    class.ahead={aiming.from_line > 0}
    class.finished={aiming.viewpoint.is_open()}
    aria-label={
      if aiming.from_line > 0 { "Forecast after line {aiming.from_line}" } else { "Forecast" }
    }
    on.mount={measure(element)}
  >
    <div class="ways" aria-hidden="true">
      <span>"← counterclockwise"</span><Title/><span>"clockwise →"</span>
    </div>
    <div
      class="plot"
      on.pointerdown={press(event)}
      on.pointermove={if may_aim(event) { aim(event) }}
      on.pointerup={release(event)}
      on.pointerleave={if may_aim(event) { aiming.clear() }}
      on.pointercancel={
        @pressed_by = none
        aiming.clear()
      }
      on.lostpointercapture={if @pressed_by == event.id { @pressed_by = none }}
    >
      for row in @chart.rows { <Lane row={row}/> }
      <Needles/>
    </div>
    <Ruler/>
    <Caption/>
  </section>
}

view Title() {
  <h3>
    if not planning.is_on {
      "Forecast"
    } else if aiming.from_line == 0 {
      "Real wheels"
    } else {
      "After line {aiming.from_line}"
    }
  </h3>
}

view Lane(row: Row) {
  (from, to) = (row.outlook.rest_from, row.outlook.rest_to)
  (left, right) = @chart.band(from, to)

  <svg
    class="lane tint-{row.index + 1}"
    class.aligned={row.is_aligned}
    role="img"
    aria-label={
      if aiming.viewpoint.is_open() {
        "Wheel {words.letter(row.index)} is set."
      } else {
        words.outlook(row)
      }
    }
  >
    <text x="-14" y="50%">{words.letter(row.index)}</text>
    <line class="track" x1="0" x2="100%" y1="50%" y2="50%"/>
    <rect class="rest" x="{left}%" width="{right - left}%" y="50%" height="12" rx="3"/>
    for clicks in row.landings
        if not aiming.viewpoint.is_open() and (clicks < from or clicks > to) {
      <circle class.aimed={aiming.aim == clicks} cx="{@chart.percent(clicks)}%" cy="50%" r="5"/>
    }
  </svg>
}

view Needles() {
  <svg class="needles" aria-hidden="true">
    <Needle class="now" clicks={0}/>

    // A hint is about the real safe.
    if aiming.from_line == 0 and game.hint is some(hint) and hint.clicks.abs() <= @chart.span {
      <Needle class="hinted" clicks={hint.clicks}/>
    }
    if aiming.aim is some(clicks) { <Needle class="aim" clicks={clicks}/> }
  </svg>
}

view Needle(clicks: Int, ...line) {
  x = "{@chart.percent(clicks)}%"
  <line ... x1={x} x2={x} y2="100%"/>
}

view Ruler() {
  <svg class="ruler" aria-hidden="true">
    for clicks in -@chart.span..=@chart.span {
      x = "{@chart.percent(clicks)}%"
      <line x1={x} x2={x} y2={if clicks % 5 == 0 { 7 } else { 3 }}/>
      if clicks % 5 == 0 { <text x={x} y="19">"{clicks.abs()}"</text> }
    }
  </svg>
}

view Caption() {
  <p class="caption">
    if aiming.aim is some(clicks) and aiming.preview is some(after) {
      {words.outcome(aiming.viewpoint, clicks, after)}
    } else if aiming.viewpoint.is_open() {
      "The safe would be open by here, so there’s nothing to pick."
    } else if planning.is_on {
      "A dot sets its wheel, and a band leaves it still. Pick a spot to put that turn in the plan."
    } else {
      "A dot sets its wheel, and a band leaves it still. Pick a spot to turn the dial that far."
    }
  </p>
}
