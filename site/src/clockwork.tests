import test_tabs { BrowserTab, css, open_tab }
import ./browsing { angle, is_bar_down, notch_angles, turn }

with test_tabs

test "the first safe is drawn with a wheel, a belt and a finger for each of its three wheels" {
  tab = open_tab("/")
  expect [".wheel", ".belt", ".finger"].map(part => tab.count(css(part))) == [3, 3, 3]
}

test "a pin is seen to cross its slot before its wheel moves" {
  tab = open_tab("/")
  expect notch_angles(tab) == [60, 120, 180]
  expect angle(tab, ".wheel.tint-2 .pin") == 165
  turn(tab, 2)
  expect notch_angles(tab) == [120, 120, 180]
  expect angle(tab, ".wheel.tint-2 .pin") == 225
  turn(tab, 1)
  expect notch_angles(tab) == [150, 150, 180]
  expect angle(tab, ".wheel.tint-2 .pin") == 225
  expect angle(tab, ".dial-face") == 45
}

test "each wheel tells a screen reader where its notch is" {
  tab = open_tab("/")
  turn(tab, -3)
  expect tab.name_of(css(".wheel.tint-1"))
    == "Wheel A: its notch is 1 click counterclockwise of the bar"
  expect tab.name_of(css(".wheel.tint-2")) == "Wheel B: its notch is 2 clicks clockwise of the bar"
}

test "a lamp lights for each aligned wheel, and the bar waits for them all" {
  tab = open_tab("/")
  turn(tab, -2)
  expect tab.count(css(".lamp.lit")) == 1 and tab.count(css(".lamp.lit.tint-1")) == 1
  expect not is_bar_down(tab)
  turn(tab, 11)
  expect not is_bar_down(tab)
  turn(tab, 1)
  expect notch_angles(tab) == [0, 0, 0] and tab.count(css(".lamp.lit")) == 3
  expect is_bar_down(tab)
}

test "a crossed belt is drawn crossed, and its wheel turns against the dial" {
  tab = open_tab("/?safe=looking_glass")
  turn(tab, 3)
  expect notch_angles(tab) == [210, 240, 210]

  // An open belt goes clockwise round both of its pulleys, and a crossed one round only the first.
  expect belt_sweeps(tab, 1) == ["0", "1"] and belt_sweeps(tab, 2) == ["1", "1"]
}

fn belt_sweeps(tab: BrowserTab, tint: Int) -> List<Text> {
  path = tab.attribute(css(".belt.tint-{tint} .cord"), "d") else ""
  path.split('A').list()[1..].map(arc => Text(arc.words().list()[4]))
}

test "a wheel's click is its own share of a lap" {
  tab = open_tab("/?safe=orrery")
  turn(tab, 2)
  expect notch_angles(tab) == [150, 90, 135]
}
