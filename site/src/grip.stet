// Turns a hand's movement round the dial into whole clicks.
import ./layout { Point }

// Near the middle, a tiny movement is a huge angle, so the hand is ignored there.
const dead_zone = 0.2

pub type Grip {
  pub readonly pointer: Int,
  bearing: F64? = none,
  strain: F64 = 0.0,  // The part of a click that the hand has moved since the last one.
}

// `hand` is measured from the dial's center, in dial radii.
pub fn Grip.new(pointer: Int, hand: Point) -> Grip { Grip { pointer, bearing: bearing_of(hand) } }

fn bearing_of(hand: Point) -> F64? {
  if Point {}.distance(hand) < dead_zone { return none }
  Point {}.bearing(hand)
}

// Returns the clicks to make. The hand has to go a whole click back before the dial does, so a
// tremble never costs a change of direction.
pub fn Grip.move_to(edit self, hand: Point) -> Int {
  from = replace(edit @bearing, bearing_of(hand)) else return 0
  to = @bearing else return 0
  swept = (to - from + 180.0).floor_mod(360.0) - 180.0
  @strain += swept / layout.degrees(1, layout.dial_size)
  clicks = @strain.trunc()
  @strain -= clicks
  clicks.to_int_clamped()
}
