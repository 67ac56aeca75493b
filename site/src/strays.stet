// Keeps a press from falling through to whatever has just taken its control's place. That could be
// the second press of a double click, or the click that a browser sends after a finger has lifted.
// Stet does this between two buttons, but not where one of the controls is the forecast.
import browser
import ./double_click
import ./layout { Point }

// What the latest run of quick presses began on, and where it has only just let go.
var control: Element? = none
live last_lift = double_click.timer()

// These hear each event before any control does, so no control has to guard itself.
pub fn catch_strays(page: HTMLElement) {
  page.on_pointerdown(event => note_press(event), capture: true)
  page.on_pointerup(event => @last_lift.start(place_of(event)), capture: true)
  page.on_click(event => if is_stray(event) { swallow(event) }, capture: true)

  // Two presses with a key between them aren't a double click.
  page.on_keydown(_ => @last_lift.cancel(), capture: true)
}

fn note_press(event: browser.PointerEvent) {
  if is_stray(event) { return swallow(event) }

  // A button that stays may still change its icon.
  @control = event.target_element?.closest("a, button") else event.target_element
}

fn is_stray(event: MouseEvent) -> Bool {
  if not @last_lift.is_repeat(place_of(event)) { return false }
  pressed = @control else return false

  // A button that has disabled itself stays, but a second press could slide onto its neighbor.
  not pressed.is_connected or pressed.matches(":disabled")
}

fn swallow(event: Event) {
  event.prevent_default()
  event.stop_propagation()
}

// The two presses are on different controls, so all that they share is their place in the window.
fn place_of(event: MouseEvent) -> Point { Point { x: event.client_x, y: event.client_y } }
