// Where things go in the picture of a safe. Angles are in degrees, clockwise from straight up.
import math { tau }
import ./safe { Safe, is_upper }
import ./train { Wheel }

pub const height = 860.0
pub const bar_y = 66.0
pub const dial_radius = 116.0
pub const dial_size = 24
pub const notch_depth = 24.0

const narrowest = 760.0
const side_margin = 156.0
const socket_pitch = 124.0
const upper_y = 232.0
const lower_y = 440.0
const dial_y = 704.0

// A pulley grows with its wheel's clicks, so every belt runs this far in one click.
pub const belt_pitch = 14.0

pub data Point { x: F64 = 0.0, y: F64 = 0.0 }

pub fn Point.toward(self, degrees: F64, distance: F64) -> Point {
  radians = degrees.to_radians()
  Point { x: @x + distance * radians.sin(), y: @y - distance * radians.cos() }
}

pub fn Point.bearing(self, other: Point) -> F64 { (other.x - @x).atan2(@y - other.y).to_degrees() }
pub fn Point.distance(self, other: Point) -> F64 { (other.x - @x).hypot(other.y - @y) }

pub fn polar(degrees: F64, distance: F64) -> Point { Point {}.toward(degrees, distance) }

pub fn degrees(clicks: Int, size: Int) -> F64 { F64(clicks) * 360.0 / F64(size) }

fn spread(safe: Safe) -> F64 { F64(safe.sockets.size - 1) * socket_pitch }

pub fn width(safe: Safe) -> F64 { max(spread(safe) + 2.0 * side_margin, narrowest) }

pub fn dial_center(safe: Safe) -> Point { Point { x: width(safe) / 2.0, y: dial_y } }

pub fn center(safe: Safe, index: Size) -> Point {
  socket = safe.sockets[index]
  Point {
    x: (width(safe) - spread(safe)) / 2.0 + F64(socket) * socket_pitch,
    y: if is_upper(socket) { upper_y } else { lower_y },
  }
}

pub fn radius(wheel: Wheel) -> F64 { 56.0 + 3.5 * F64(wheel.size) }
pub fn slot_radius(wheel: Wheel) -> F64 { radius(wheel) - 38.0 }
pub fn pulley_radius(size: Int) -> F64 { F64(size) * belt_pitch / tau }

// The angle on a wheel of one place in its slot. The slot's middle is opposite the notch.
pub fn slot_angle(wheel: Wheel, place: Int) -> F64 {
  180.0 + degrees(2 * place - wheel.slack, wheel.size) / 2.0
}
