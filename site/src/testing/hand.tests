// A hand that goes to fixed places in the window, and doesn't follow a control that moves. Use it
// when a test is about where a press lands, or what makes it.
import test_tabs { BoundingBox, BrowserTab, css, open_blank_tab, wait }
import ../layout { Point }

pub type Pointer = finger | mouse

pub data Hand { tab: BrowserTab, pointer: Pointer, finger: Int = 1 }

pub fn mouse_in(tab: BrowserTab) -> Hand { Hand { tab, pointer: :mouse } }

pub fn Hand.second_finger(self) -> Hand { Hand { ..self, finger: 2 } }

pub fn open_with(pointer: Pointer, safe: Str, width: Int = 390, height: Int = 844) -> Hand {
  tab = open_blank_tab()
  if pointer == :finger { tab.add_touch_screen() }
  tab.resize(width, height)
  tab.visit("/?safe={safe}")
  Hand { tab, pointer }
}

// `across` and `down` are shares of the box's size.
pub fn spot_in(box: BoundingBox, across: F64 = 0.5, down: F64 = 0.5) -> Point {
  Point { x: box.x + across * box.width, y: box.y + down * box.height }
}

// The place on the dial that's this many degrees clockwise from its top.
pub fn spot_on_dial(dial: BoundingBox, degrees: F64) -> Point {
  spot_in(dial).toward(degrees, 0.4 * dial.width)
}

// The middle of a turn's column, in a row that's counted from 0 at the top. The forecast has a
// column for each tick of its ruler, and half of one as a margin on each side.
pub fn spot_on_forecast(tab: BrowserTab, clicks: Int, row: Size = 0) -> Point {
  columns = F64(tab.count(css(".ruler line")) + 1)
  spot_in(tab.bounding_boxes(css(".lane"))[row], across: 0.5 + F64(clicks) / columns)
}

pub fn Hand.scrolled(self) -> F64 { -@tab.bounding_box(css("html")).y }

// A tab takes a place as an element and an offset in it. An open dialog covers all the others.
fn Hand.place_of(self, spot: Point) -> (Text, F64, F64) {
  layer = css(if @tab.count(css("dialog")) > 0 { "dialog" } else { "html" })
  frame = @tab.bounding_box(layer)
  (layer, spot.x - frame.x, spot.y - frame.y)
}

pub fn Hand.land(self, spot: Point) {
  (layer, x, y) = @place_of(spot)
  if @pointer == :finger { return @tab.finger_down(layer, x, y, finger: @finger) }
  @tab.point_at(layer, x, y)
  @tab.pointer_down()
}

pub fn Hand.slide(self, spot: Point) {
  (layer, x, y) = @place_of(spot)
  match @pointer {
    :finger => @tab.finger_move(layer, x, y, finger: @finger)
    :mouse => @tab.point_at(layer, x, y)
  }
}

pub fn Hand.lift(self) {
  if @pointer == :finger { @tab.finger_up(finger: @finger) } else { @tab.pointer_up() }
}

pub fn Hand.tap(self, spot: Point) {
  @land(spot)
  @lift()
}

// Taps whatever is there by then, quickly enough for the taps to be a double click.
pub fn Hand.tap_quickly(self, spot: Point, times: Int = 1) {
  for _ in 0..times {
    @tap(spot)

    // The mouse may now be over the forecast, and previewing a turn is fine.
    if @pointer == :mouse { @slide(spot) }
    wait(120ms)
  }
}

// Goes round the dial as it stood when the hand landed. Both angles are clockwise.
pub fn Hand.drag(self, from: F64, through: F64) {
  dial = @tab.bounding_box(css(".handle"))
  @land(spot_on_dial(dial, from))
  steps = (through.abs() / 20.0).ceil().to_int_clamped()
  for step in 1..=steps {
    @slide(spot_on_dial(dial, from + through * F64(step) / F64(steps)))
  }

  @lift()
}

// Turns the wheel in the page's margin, where nothing else scrolls.
pub fn Hand.scroll_by(self, pixels: F64) { @tab.scroll_by(css("html"), 0.0, pixels) }

// Leaves the page at rest, this far from its top or else at its foot.
pub fn Hand.scroll_to(self, pixels: F64) {
  @scroll_by(pixels - @scrolled())
  wait(500ms)
}

pub fn Hand.scroll_to_foot(self) { @scroll_to(5000.0) }
