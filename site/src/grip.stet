// Turns a hand's movement round the dial into whole clicks.
import ./layout { Point }

// Near the middle, a tiny movement is a huge angle, so the hand is ignored within this share of the
// radius.
const dead_zone = 0.2

pub type Grip {
  pub readonly pointer: Int,
  center: Point,  // Where the dial stood when the hand landed, so only the hand can make a click.
  bearing: F64?,
  strain: F64 = 0.0,  // The part of a click that the hand has moved since the last one.
}

// Places, and the dial's radius, are in the window's pixels.
pub fn Grip.new(pointer: Int, center: Point, hand: Point, radius: F64) -> Grip {
  Grip { pointer, center, bearing: bearing_of(center, hand, radius) }
}

fn bearing_of(center: Point, hand: Point, radius: F64) -> F64? {
  if center.distance(hand) < dead_zone * radius { return none }
  center.bearing(hand)
}

// Returns the clicks to make. The hand has to go a whole click back before the dial does, so a
// tremble never costs a change of direction.
pub fn Grip.move_to(edit self, hand: Point, radius: F64) -> Int {
  from = replace(edit @bearing, bearing_of(@center, hand, radius)) else return 0
  to = @bearing else return 0
  swept = (to - from + 180.0).floor_mod(360.0) - 180.0
  @strain += swept / layout.degrees(1, layout.dial_size)
  clicks = @strain.trunc()
  @strain -= clicks
  clicks.to_int_clamped()
}
