// Keeps a press from falling through to whatever has just taken its control's place. That could be
// the second press of a double click, or the click that a browser sends after a finger has lifted.
// Stet does this between two buttons, but not where one of the controls is the forecast.
import browser
import ./layout { Point }

// Two presses are a double click if they're this near in time, and in pixels.
pub const double_click_time = 250ms
pub const double_click_reach = 14.0

// What the latest run of quick presses began on, and where it has only just let go.
var control: Element? = none
var just_lifted_at: Point? = none

// These hear each event before any control does, so no control has to guard itself.
pub fn catch_strays(page: HTMLElement) {
  page.on_pointerdown(event => note_press(event), capture: true)
  page.on_pointerup(event => note_lift(place_of(event)), capture: true)
  page.on_click(event => if is_stray(event) { swallow(event) }, capture: true)

  // Two presses with a key between them aren't a double click.
  page.on_keydown(_ => @just_lifted_at = none, capture: true)
}

fn note_press(event: browser.PointerEvent) {
  if is_stray(event) { return swallow(event) }

  // A button that stays may still change its icon.
  @control = event.target_element?.closest("a, button") else event.target_element
}

action note_lift(place: Point) {
  restart if running

  @just_lifted_at = place
  await sleep(double_click_time)
  @just_lifted_at = none
}

fn is_stray(event: MouseEvent) -> Bool {
  lifted_at = @just_lifted_at else return false
  pressed = @control else return false

  // Run plan stays when it opens the safe, but is disabled.
  has_gone = not pressed.is_connected or pressed.matches(":disabled")
  has_gone and lifted_at.distance(place_of(event)) <= double_click_reach
}

fn swallow(event: Event) {
  event.prevent_default()
  event.stop_propagation()
}

fn place_of(event: MouseEvent) -> Point { Point { x: event.client_x, y: event.client_y } }
