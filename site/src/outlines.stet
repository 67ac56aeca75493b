// The SVG paths of the clockwork's parts. A wheel's are drawn about its center, notch upward.
import ./layout { Point, degrees, polar }
import ./train { Wheel }

const notch_half_width = 12.0

fn at(point: Point) -> Text { "{point.x.to_fixed(1)} {point.y.to_fixed(1)}" }

fn arc_to(point: Point, radius: F64, sweep: F64) -> Text {
  is_long = if sweep.abs() > 180.0 { 1 } else { 0 }
  is_clockwise = if sweep > 0.0 { 1 } else { 0 }
  "A {radius.to_fixed(1)} {radius.to_fixed(1)} 0 {is_long} {is_clockwise} {at(point)}"
}

fn notch_half_angle(radius: F64) -> F64 { (notch_half_width / radius).asin().to_degrees() }

pub fn notch(wheel: Wheel) -> Text {
  radius = layout.radius(wheel)
  lip = notch_half_angle(radius)
  floor = layout.notch_depth - radius
  "M {at(polar(-lip, radius))} V {floor} H {notch_half_width} L {at(polar(lip, radius))}"
}

pub fn disc(wheel: Wheel) -> Text {
  radius = layout.radius(wheel)
  lip = notch_half_angle(radius)
  "{notch(wheel)} {arc_to(polar(-lip, radius), radius, 360.0 - 2.0 * lip)} Z"
}

// A cut in the rim for each click, apart from the one that has the notch.
pub fn facets(wheel: Wheel) -> Text {
  radius = layout.radius(wheel)
  half = degrees(1, wheel.size) / 2.0
  var path = ""
  for click in 1..wheel.size {
    angle = degrees(click, wheel.size)
    path.add("M {at(polar(angle, radius - 2.0))} L {at(polar(angle + half, radius - 16.0))} ")
    path.add("L {at(polar(angle, radius - 26.0))} L {at(polar(angle - half, radius - 16.0))} Z ")
  }

  path
}

pub fn slot(wheel: Wheel) -> Text {
  radius = layout.slot_radius(wheel)
  from = layout.slot_angle(wheel, 0)
  to = layout.slot_angle(wheel, wheel.slack)
  "M {at(polar(from, radius))} {arc_to(polar(to, radius), radius, to - from)}"
}

pub data Pulley { center: Point, radius: F64 }

// The path runs clockwise round the driver, so that its dashes can follow the driver's position.
pub fn belt(driver: Pulley, driven: Pulley, is_crossed: Bool) -> Text {
  far_side = if is_crossed { -driven.radius } else { driven.radius }
  bearing = driver.center.bearing(driven.center)
  spread = ((driver.radius - far_side) / driver.center.distance(driven.center)).acos().to_degrees()
  (out, home) = (bearing - spread, bearing + spread)
  start = driver.center.toward(out, driver.radius)
  far_sweep = if is_crossed { 2.0 * spread - 360.0 } else { 2.0 * spread }
  [
    "M {at(start)} L {at(driven.center.toward(out, far_side))}",
    arc_to(driven.center.toward(home, far_side), driven.radius, far_sweep),
    "L {at(driver.center.toward(home, driver.radius))}",
    arc_to(start, driver.radius, 360.0 - 2.0 * spread),
  ].join(" ")
}
