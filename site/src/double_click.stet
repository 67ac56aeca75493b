// Tells the second press of a double click from a new one.
import ./layout { Point }

// Two presses are a double click if they're this near in time, and in pixels.
const longest_pause = 250ms
const reach = 14.0

// Its owner says what counts as a first press, and how a press's place is measured.
pub helper timer() {
  var first: Point? = none

  pub action start(place: Point) {
    restart if running

    @first = place
    await sleep(longest_pause)
    @first = none
  }

  pub fn cancel() { @first = none }

  pub fn is_repeat(place: Point) -> Bool { @first is some(at) and at.distance(place) <= reach }
}
