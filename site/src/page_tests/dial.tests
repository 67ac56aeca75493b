// Dragging the dial.
import test_tabs { BrowserTab, css, open_tab }
import ../testing/hand { mouse_in, open_with, spot_on_dial }
import ../testing/screen { is_bar_down, notch_angles }

with test_tabs

// Moves the mouse to each of these places on the dial, in degrees clockwise from its top.
fn sweep(tab: BrowserTab, bearings: [F64]) {
  dial = tab.bounding_box(css(".handle"))
  for degrees in bearings { mouse_in(tab).slide(spot_on_dial(dial, degrees)) }
}

test "the dial follows a drag, and only while it's held" {
  tab = open_tab("/")
  sweep(tab, [-60.0, 0.0])
  tab.pointer_down()
  sweep(tab, [25.0, 50.0])
  tab.pointer_up()
  sweep(tab, [120.0])
  expect notch_angles(tab) == [150, 150, 180]
}

test "a fast drag past the opening click still drops the bar there" {
  tab = open_tab("/")
  sweep(tab, [0.0])
  tab.pointer_down()
  sweep(tab, [100.0, 220.0])
  tab.pointer_up()
  expect is_bar_down(tab) and notch_angles(tab) == [0, 0, 0]
}

test "a second finger is ignored, and a canceled touch lets go" {
  first = open_with(:finger, "music_box", width: 1280, height: 800)
  (second, tab) = (first.second_finger(), first.tab)
  dial = tab.bounding_box(css(".handle"))
  first.land(spot_on_dial(dial, 0.0))
  second.land(spot_on_dial(dial, 90.0))
  second.slide(spot_on_dial(dial, 170.0))
  first.slide(spot_on_dial(dial, 20.0))
  expect notch_angles(tab) == [90, 120, 180] and tab.count(css(".held")) == 1
  tab.cancel_touch()
  expect tab.count(css(".held")) == 0
}

// A context menu can take the mouse in the middle of a drag, and the page then hears no release.
test "the dial lets go of a mouse whose release it never heard" {
  tab = open_tab("/")
  sweep(tab, [0.0])
  tab.pointer_down()

  // A move that's fired like this has no button down.
  tab.fire_event(css(".handle"), each("lostpointercapture", "pointermove"))
  sweep(tab, [50.0, 100.0])
  expect notch_angles(tab) == [60, 120, 180]
}
