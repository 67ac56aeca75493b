import test_tabs { BrowserTab, css, open_blank_tab, open_tab }
import ./testing/browsing { is_bar_down, notch_angles }

with test_tabs

// The place on the handle that's this many degrees clockwise from its top.
fn spot(tab: BrowserTab, degrees: F64) -> Point {
  half = tab.bounding_box(css(".handle")).width / 2.0
  Point { x: half, y: half }.toward(degrees, 0.8 * half)
}

fn sweep(tab: BrowserTab, bearings: [F64]) {
  for degrees in bearings {
    at = spot(tab, degrees)
    tab.point_at(css(".handle"), at.x, at.y)
  }
}

test "the dial follows a drag, and only while it's held" {
  tab = open_tab("/")
  sweep(tab, [-60.0, 0.0])
  tab.pointer_down()
  sweep(tab, [25.0, 50.0])
  tab.pointer_up()
  sweep(tab, [120.0])
  expect notch_angles(tab) == [150, 150, 180]
}

test "a fast drag past the opening click still drops the bar there" {
  tab = open_tab("/")
  sweep(tab, [0.0])
  tab.pointer_down()
  sweep(tab, [100.0, 220.0])
  tab.pointer_up()
  expect is_bar_down(tab) and notch_angles(tab) == [0, 0, 0]
}

test "a second finger is ignored, and a canceled touch lets go" {
  tab = open_blank_tab()
  tab.add_touch_screen()
  tab.visit("/")
  handle = css(".handle")
  (top, further, side, bottom) =
    (spot(tab, 0.0), spot(tab, 20.0), spot(tab, 90.0), spot(tab, 170.0))
  tab.finger_down(handle, top.x, top.y)
  tab.finger_down(handle, side.x, side.y, finger: 2)
  tab.finger_move(handle, bottom.x, bottom.y, finger: 2)
  tab.finger_move(handle, further.x, further.y)
  expect notch_angles(tab) == [90, 120, 180] and tab.count(css(".held")) == 1
  tab.cancel_touch()
  expect tab.count(css(".held")) == 0
}

// A context menu can take the mouse in the middle of a drag, and the page then hears no release.
test "the dial lets go of a mouse whose release it never heard" {
  tab = open_tab("/")
  sweep(tab, [0.0])
  tab.pointer_down()

  // A move that's fired like this has no button down.
  tab.fire_event(css(".handle"), each("lostpointercapture", "pointermove"))
  sweep(tab, [50.0, 100.0])
  expect notch_angles(tab) == [60, 120, 180]
}
