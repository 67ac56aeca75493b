// Where the forecast looks from, and the turn that the player is pointing at on it.
import ./attempt { direction_of }
import ./chart { Chart }
import ./planning
import ./winding

// The number of the line from whose end the forecast looks, or 0 if it looks from the real wheels.
pub live from_line: Size = if planning.is_on { planning.plan.selected } else { 0 }
pub live viewpoint = planning.stages[@from_line]
pub live chart = Chart(@viewpoint.train)

// The turn that's pointed at, and where it would lead.
pub var aim: Int? = none
pub live preview = if @aim is some(clicks) { some(@viewpoint.turned(clicks)) } else { none }

// The position that the ghost notches show.
pub live ghost = if @preview is none and @from_line > 0 { some(@viewpoint) } else { @preview }

pub fn aim_at(clicks: Int) {
  @aim = if winding.is_under_way or @viewpoint.is_open() or clicks == 0 { none } else { clicks }
}

pub fn clear() { @aim = none }

// A turn that's picked on the forecast is made, or while planning, only written down.
pub fn pick(clicks: Int) {
  if planning.is_on {
    _ = planning.add_line(direction_of(clicks), clicks.abs())
  } else {
    winding.wind(:long_turn(clicks))
  }
}
