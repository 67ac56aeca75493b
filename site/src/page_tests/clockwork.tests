// The picture of the safe: its wheels, pins, belts, bar and door.
import test_tabs { BoundingBox, BrowserTab, css, open_tab }
import ../testing/hand { spot_in }
import ../testing/samples { all_but_last_click, vault_solution }
import ../testing/screen { angle, is_bar_down, notch_angles, score, style }
import ../testing/steps { play, turn }

with test_tabs

test "the first safe is drawn with a wheel, a belt and a finger for each of its three wheels" {
  tab = open_tab("/")
  expect [".wheel", ".belt", ".finger"].map(part => tab.count(css(part))) == [3, 3, 3]
}

test "a pin is seen to cross its slot before its wheel moves" {
  tab = open_tab("/")
  expect notch_angles(tab) == [60, 120, 180]
  expect angle(tab, ".wheel.tint-2 .pin") == 165
  turn(tab, 2)
  expect notch_angles(tab) == [120, 120, 180]
  expect angle(tab, ".wheel.tint-2 .pin") == 225
  turn(tab, 1)
  expect notch_angles(tab) == [150, 150, 180]
  expect angle(tab, ".wheel.tint-2 .pin") == 225
  expect angle(tab, ".dial-face") == 45
}

test "each wheel tells a screen reader where its notch is" {
  tab = open_tab("/")
  turn(tab, -3)
  expect tab.name_of(css(".wheel.tint-1"))
    == "Wheel A: its notch is 1 click counterclockwise of the bar"
  expect tab.name_of(css(".wheel.tint-2")) == "Wheel B: its notch is 2 clicks clockwise of the bar"
}

test "a lamp lights for each aligned wheel, and the bar waits for them all" {
  tab = open_tab("/")
  turn(tab, -2)
  expect tab.count(css(".lamp.lit")) == 1 and tab.count(css(".lamp.lit.tint-1")) == 1
  expect not is_bar_down(tab)
  turn(tab, 11)
  expect not is_bar_down(tab)
  turn(tab, 1)
  expect notch_angles(tab) == [0, 0, 0] and tab.count(css(".lamp.lit")) == 3
  expect is_bar_down(tab)
}

test "a crossed belt is drawn crossed, and its wheel turns against the dial" {
  tab = open_tab("/?safe=looking_glass")
  turn(tab, 3)
  expect notch_angles(tab) == [210, 240, 210]

  // An open belt goes clockwise round both of its pulleys, and a crossed one round only the first.
  expect belt_sweeps(tab, 1) == ["0", "1"] and belt_sweeps(tab, 2) == ["1", "1"]
}

test "just the crossed belts are drawn heavy, and every belt is in front of the fingers" {
  tab = open_tab("/?safe=7123")
  expect tab.count(css(".belt.crossed .edging")) == 3 and tab.count(css(".crossed.tint-2")) == 2

  // In a picture, what comes later is in front.
  expect tab.count(css(".bar ~ .belt")) == 7
}

fn belt_sweeps(tab: BrowserTab, tint: Int) -> List<Text> {
  path = tab.attribute(css(".belt.tint-{tint} .cord"), "d") else ""
  path.split('A').list()[1..].map(arc => Text(arc.words().list()[4]))
}

test "a wheel's click is its own share of a lap" {
  tab = open_tab("/?safe=orrery")
  turn(tab, 2)
  expect notch_angles(tab) == [150, 90, 135]
}

test "each belt runs between the right two wheels, the way that its driver turns" {
  tab = open_tab("/?safe=herbarium")
  turn(tab, 2)
  expect style(tab, ".belt.tint-1 .beads").contains("-154px")

  // D is the only wheel that drives E, so the belt in its color has to span those two hubs.
  belt = tab.bounding_box(css(".belt.tint-4 .cord"))
  (driver, driven) = (hub(tab, 4), hub(tab, 5))
  expect belt.x.is_near(driver.x, 4.0) and belt.y.is_near(driven.y, 4.0)
  expect (belt.x + belt.width).is_near(driven.x + driven.width, 4.0)
  expect (belt.y + belt.height).is_near(driver.y + driver.height, 4.0)
}

fn hub(tab: BrowserTab, tint: Int) -> BoundingBox {
  tab.bounding_box(css(".wheel.tint-{tint} .hub"))
}

fn expect_fingers_on_rims(tab: BrowserTab) {
  rims = tab.bounding_boxes(css(".sheen"))
  for index, finger in tab.bounding_boxes(css(".finger")) {
    rim = rims[index]
    expect (finger.x + finger.width / 2.0).is_near(rim.x + rim.width / 2.0, 1.0)
    expect (finger.y + finger.height).is_near(rim.y, 3.0)
  }
}

test "every finger rests on its own wheel's rim, whatever the wheel's size" {
  expect_fingers_on_rims(open_tab("/?safe=queens_vault"))
}

// These measure the picture, since a class or a style can be set and still move nothing.
test "the bar is drawn up until the last click, and then with each finger deep in its notch" {
  set_time_limit(2m)
  tab = open_tab("/?safe=queens_vault")
  raised = tab.bounding_box(css(".beam")).y
  for clicks in all_but_last_click(vault_solution) {
    play(tab, [clicks])
    expect_fingers_on_rims(tab)
  }

  expect score(tab)[2] == "6 of 7" and tab.bounding_box(css(".beam")).y == raised
  play(tab, [1])
  notches = tab.bounding_boxes(css(".notch"))
  for index, finger in tab.bounding_boxes(css(".finger")) {
    notch = notches[index]
    depth = (finger.y + finger.height - notch.y) / notch.height
    expect notch.x < finger.x and finger.x + finger.width < notch.x + notch.width
    expect 0.75 <= depth <= 1.0
  }

  expect tab.bounding_box(css(".beam")).y - raised >= 0.75 * notches[0].height
  tab.click("Play again")
  expect_fingers_on_rims(tab)
  expect tab.bounding_box(css(".beam")).y == raised
}

// The direction in which each wheel's part is seen from its hub, in degrees from 0 to 359.
fn seen_bearings(tab: BrowserTab, part: Str) -> List<Int> {
  List.filled_by(tab.count(css(".wheel")), index => {
    seen = spot_in(tab.bounding_box(css(".wheel.tint-{index + 1} {part}")))
    spot_in(hub(tab, index + 1)).bearing(seen).round().to_int_clamped().floor_mod(360)
  })
}

test "the notches and pins are seen where their angles put them" {
  tab = open_tab("/")
  turn(tab, 3)
  expect seen_bearings(tab, ".notch") == [150, 150, 180]
  expect seen_bearings(tab, ".pin circle") == [330, 15, 30]
}

test "the door swings clear of the treasure" {
  tab = open_tab("/")
  shut = tab.bounding_box(css(".dial-rim"))
  expect tab.count(css(".prize")) == 0
  play(tab, [10])
  prize = tab.bounding_box(css(".prize"))
  expect prize.overlaps(shut) and not prize.overlaps(tab.bounding_box(css(".dial-rim")))
}

test "a slot is drawn as long as its slack, with a mark for each click" {
  tab = open_tab("/")

  // C's slot is 60 from its hub, and four clicks take it from 120 degrees round to 240.
  expect tab.attribute(css(".wheel.tint-3 .slot"), "d")
    == "M 52.0 30.0 A 60.0 60.0 0 0 1 -52.0 30.0"
  expect tab.count(css(".wheel.tint-3 .slot-mark")) == 5
}
