// A hand that goes to fixed places in the window, and doesn't follow a control that moves.
import test_tabs { BoundingBox, BrowserTab, css, open_blank_tab, wait }
import ../layout { Point }

pub type Pointer = finger | mouse

pub data Hand { tab: BrowserTab, pointer: Pointer }

pub fn open_with(pointer: Pointer, safe: Str, width: Int = 390, height: Int = 844) -> Hand {
  tab = open_blank_tab()
  if pointer == :finger { tab.add_touch_screen() }
  tab.resize(width, height)
  tab.visit("/?safe={safe}")
  Hand { tab, pointer }
}

// `across` and `down` are shares of the box's size.
pub fn spot_in(box: BoundingBox, across: F64 = 0.5, down: F64 = 0.5) -> Point {
  Point { x: box.x + across * box.width, y: box.y + down * box.height }
}

// The place on the dial that's this many degrees clockwise from its top.
pub fn spot_on_dial(dial: BoundingBox, degrees: F64) -> Point {
  spot_in(dial).toward(degrees, 0.4 * dial.width)
}

pub fn Hand.scrolled(self) -> F64 { -@tab.bounding_box(css("html")).y }

pub fn Hand.land(self, spot: Point) {
  if @pointer == :finger {
    return @tab.finger_down(css("html"), spot.x, spot.y + @scrolled())
  }

  @slide(spot)
  @tab.pointer_down()
}

pub fn Hand.slide(self, spot: Point) {
  match @pointer {
    :finger => @tab.finger_move(css("html"), spot.x, spot.y + @scrolled())
    :mouse => @tab.point_at(css("html"), spot.x, spot.y + @scrolled())
  }
}

pub fn Hand.lift(self) {
  if @pointer == :finger { @tab.finger_up() } else { @tab.pointer_up() }
}

pub fn Hand.tap(self, spot: Point) {
  @land(spot)
  @lift()
}

// Goes round the dial as it stood when the hand landed. Both angles are clockwise.
pub fn Hand.drag(self, from: F64, through: F64) {
  dial = @tab.bounding_box(css(".handle"))
  @land(spot_on_dial(dial, from))
  steps = (through.abs() / 20.0).ceil().to_int_clamped()
  for step in 1..=steps {
    @slide(spot_on_dial(dial, from + through * F64(step) / F64(steps)))
  }

  @lift()
}

// Turns the wheel in the page's margin, where nothing else scrolls.
pub fn Hand.scroll_by(self, pixels: F64) { @tab.scroll_by(css("html"), 0.0, pixels) }

// Leaves the page at rest, this far from its top or else at its foot.
pub fn Hand.scroll_to(self, pixels: F64) {
  @scroll_by(pixels - @scrolled())
  wait(500ms)
}

pub fn Hand.scroll_to_foot(self) { @scroll_to(5000.0) }
