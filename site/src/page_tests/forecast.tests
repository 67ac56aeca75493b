// What the forecast draws, and which turn a pointer picks on it.
import test_tabs { BrowserTab, css, open_tab }
import ../testing/hand { open_with, spot_on_forecast }
import ../testing/screen { caption, log_at_rest, notch_angles }
import ../testing/steps { point_at_turn, turn }

with test_tabs

fn percent(tab: BrowserTab, selector: Str, attribute: Str) -> F64 {
  text = tab.attribute(css(selector), attribute) else ""
  text.replace("%", "").to_float() else panic("it isn't a percentage")
}

// The first safe's chart runs to 19 clicks each way, so with its margins it's 40 columns wide.
fn turn_at(percentage: F64) -> Int { ((percentage / 100.0 - 0.5) * 40.0).round().to_int_clamped() }

// The ends of a wheel's band, and then its dots.
fn lane(tab: BrowserTab, number: Int) -> (Int, Int, List<Int>) {
  row = ".lane.tint-{number}"
  dots = List.filled_by(tab.count(css("{row} circle")), at => {
    turn_at(percent(tab, "{row} circle:nth-of-type({at + 1})", "cx"))
  })

  left = percent(tab, "{row} .rest", "x")
  (turn_at(left), turn_at(left + percent(tab, "{row} .rest", "width")), dots)
}

test "the chart draws each wheel's band and dots, and follows the dial" {
  tab = open_tab("/")
  expect tab.texts(css(".lane text")) == ["C", "B", "A"]
  expect tab.texts(css(".ruler text")) == ["15", "10", "5", "0", "5", "10", "15"]
  expect turn_at(percent(tab, ".ruler text:last-of-type", "x")) == 15
  expect lane(tab, 1) == (0, 0, [-14, -2, 10])
  expect lane(tab, 2) == (-1, 2, [-17, -5, 10])
  expect lane(tab, 3) == (-3, 4, [-9, 10])
  turn(tab, -9)
  expect lane(tab, 3) == (0, 7, [-12, 19])
  expect tab.texts(css(".lane.aligned text")) == ["C"]
  expect tab.name_of(css(".lane.tint-3"))
    == "Wheel C is set, and rests for 0 counterclockwise and 7 clockwise. "
      + "Turns that set it: 12 clicks counterclockwise and 19 clicks clockwise."
}

test "the chart of a safe with a lot of slack runs to 30 clicks each way" {
  tab = open_tab("/?safe={each("sleeping_cat", "queens_vault")}")
  expect tab.count(css(".ruler line")) == 61
}

test "pointing at a turn previews it, and moves nothing" {
  tab = open_tab("/")
  point_at_turn(tab, -5)
  expect caption(tab) == "Turning 5 clicks counterclockwise leaves B set."
  expect tab.count(css(".ghost-notch")) == 3 and tab.count(css(".landed.tint-2")) == 1
  expect (tab.attribute(css(".ghost-notch.tint-3"), "transform") else "").contains("rotate(120")
  expect notch_angles(tab) == [60, 120, 180]
  turn(tab, -1)
  expect tab.count(css(".ghost-notch")) == 0
  point_at_turn(tab, 11)
  expect caption(tab) == "Turning 11 clicks clockwise opens the safe. It’s a change of direction."
}

test "letting go outside the chart makes no turn" {
  tab = open_tab("/")
  point_at_turn(tab, 5)
  tab.pointer_down()
  tab.point_at(css(".caption"), 50.0, 10.0)
  tab.pointer_up()
  expect log_at_rest(tab).is_empty()
}

test "a finger slides to aim and lifts to turn, unless the touch is canceled" {
  hand = open_with(:finger, "music_box", width: 1280, height: 800)
  tab = hand.tab
  hand.land(spot_on_forecast(tab, 5))
  tab.cancel_touch()
  expect tab.count(css(".ghost-notch")) == 0
  hand.land(spot_on_forecast(tab, 5))
  hand.slide(spot_on_forecast(tab, -9))
  hand.lift()
  expect log_at_rest(tab) == [-9]
}
