// How the page puts the clockwork into words.
import ./attempt { direction_of }
import ./train { Wheel }

const letters = ["A", "B", "C", "D", "E", "F", "G"]

pub fn letter(index: Size) -> Str { letters[index] }

pub fn turn(clicks: Int) -> Text {
  "{clicks.abs().with_noun("click", "clicks")} {direction_of(clicks).label}"
}

// Says where the notch is, by the shorter way round.
pub fn notch(wheel: Wheel) -> Text {
  if wheel.is_aligned() { return "under the bar" }
  past = wheel.position.floor_mod(wheel.size)
  "{turn(if 2 * past <= wheel.size { past } else { past - wheel.size })} of the bar"
}
