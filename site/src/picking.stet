// What a pointer means on the forecast. Pointing aims a turn, and letting go picks it.
import ./aiming
import ./double_click
import ./layout { Point }
import ./scrolling
import ./winding

// How near a landing has to be to catch the pointer, in pixels.
const mouse_snap = 6.0
const finger_snap = 14.0

type Meaning = nothing | stop_winding | aim

// While the chart or the page is sliding, a press can't have been aimed at a turn.
table meaning_of(is_repeat: Bool, is_winding: Bool, stops_glide: Bool) -> Meaning {
  true  | _     | _     => :nothing
  false | true  | _     => :stop_winding
  false | false | true  => :nothing
  false | false | false => :aim
}

// Every row of a column is the same turn, so a double click here goes by its column alone.
fn column_of(event: PointerEvent) -> Point { Point { x: event.x } }

fn aim(event: PointerEvent) {
  is_inside = 0.0 <= event.x <= event.width and 0.0 <= event.y <= event.height
  if not is_inside { return aiming.clear() }
  snap = (if event.touch { finger_snap } else { mouse_snap }) / event.width
  aiming.aim_at(aiming.chart.turn_at(event.x / event.width, event.y / event.height, snap))
}

// Each of its pub functions handles one of the chart's pointer events.
pub helper picker() {
  // The last pointer to go down on the chart. It alone aims, and letting it go makes the turn.
  var pressed_by: Int? = none

  // Only a press that picked a turn or stopped one makes the next a repeat.
  live last_pick = double_click.timer()

  fn may_aim(event: PointerEvent) -> Bool { @pressed_by is none or @pressed_by == event.id }

  pub fn press(event: PointerEvent) {
    if event.button != 0 { return }
    is_repeat = @last_pick.is_repeat(column_of(event))
    match meaning_of(is_repeat, winding.is_under_way, scrolling.may_stop_glide(event)) {
      :nothing => return
      :stop_winding => {
        winding.catch_dial()
        @last_pick.start(column_of(event))
      }
      :aim => {
        @pressed_by = event.id
        aim(event)
      }
    }
  }

  pub fn move(event: PointerEvent) {
    if may_aim(event) { aim(event) }
  }

  pub fn leave(event: PointerEvent) {
    if may_aim(event) { aiming.clear() }
  }

  pub fn release(event: PointerEvent) {
    if @pressed_by != event.id { return }
    @pressed_by = none
    clicks = aiming.aim else return
    aiming.pick(clicks)
    @last_pick.start(column_of(event))
  }

  pub fn cancel() {
    @pressed_by = none
    aiming.clear()
  }

  pub fn lose(event: PointerEvent) {
    if @pressed_by == event.id { @pressed_by = none }
  }
}
