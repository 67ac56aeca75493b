import test_tabs { BrowserTab, css, open_tab, wait }
import ./keys
import ./testing/browsing { is_bar_down, logged_turns, notch_angles, pick, point_at_turn, turn }
import ./testing/hand { Hand, open_with, spot_on_forecast }

with test_tabs

fn percent(tab: BrowserTab, selector: Str, attribute: Str) -> F64 {
  text = tab.attribute(css(selector), attribute) else ""
  text.replace("%", "").to_float() else panic("it isn't a percentage")
}

// The first safe's chart runs to 19 clicks each way, so with its margins it's 40 columns wide.
fn turn_at(percentage: F64) -> Int { ((percentage / 100.0 - 0.5) * 40.0).round().to_int_clamped() }

// The ends of a wheel's band, and then its dots.
fn lane(tab: BrowserTab, number: Int) -> (Int, Int, List<Int>) {
  row = ".lane.tint-{number}"
  dots = List.filled_by(tab.count(css("{row} circle")), at => {
    turn_at(percent(tab, "{row} circle:nth-of-type({at + 1})", "cx"))
  })

  left = percent(tab, "{row} .rest", "x")
  (turn_at(left), turn_at(left + percent(tab, "{row} .rest", "width")), dots)
}

fn caption(tab: BrowserTab) -> Text { tab.texts(css(".caption"))[0] }

test "the chart draws each wheel's band and dots, and follows the dial" {
  tab = open_tab("/")
  expect tab.texts(css(".lane text")) == ["C", "B", "A"]
  expect tab.texts(css(".ruler text")) == ["15", "10", "5", "0", "5", "10", "15"]
  expect turn_at(percent(tab, ".ruler text:last-of-type", "x")) == 15
  expect lane(tab, 1) == (0, 0, [-14, -2, 10])
  expect lane(tab, 2) == (-1, 2, [-17, -5, 10])
  expect lane(tab, 3) == (-3, 4, [-9, 10])
  turn(tab, -9)
  expect lane(tab, 3) == (0, 7, [-12, 19])
  expect tab.texts(css(".lane.aligned text")) == ["C"]
  expect tab.name_of(css(".lane.tint-3"))
    == "Wheel C is set, and rests for 0 counterclockwise and 7 clockwise. "
      + "Turns that set it: 12 clicks counterclockwise and 19 clicks clockwise."
}

test "the chart of a safe with a lot of slack runs to 30 clicks each way" {
  tab = open_tab("/?safe={each("sleeping_cat", "queens_vault")}")
  expect tab.count(css(".ruler line")) == 61
}

test "pointing at a turn previews it, and moves nothing" {
  tab = open_tab("/")
  point_at_turn(tab, -5)
  expect caption(tab) == "Turning 5 clicks counterclockwise leaves B set."
  expect tab.count(css(".ghost-notch")) == 3 and tab.count(css(".landed.tint-2")) == 1
  expect (tab.attribute(css(".ghost-notch.tint-3"), "transform") else "").contains("rotate(120")
  expect notch_angles(tab) == [60, 120, 180]
  turn(tab, -1)
  expect tab.count(css(".ghost-notch")) == 0
  point_at_turn(tab, 11)
  expect caption(tab) == "Turning 11 clicks clockwise opens the safe. It’s a change of direction."
}

test "a long turn ends just where its single clicks do" {
  tab = open_tab("/")
  pick(tab, -13)
  wait(2s)
  expect logged_turns(tab) == ["13 clicks counterclockwise"] and notch_angles(tab) == [30, 120, 240]
  tab.click("Start over")
  turn(tab, -13)
  expect notch_angles(tab) == [30, 120, 240]
}

test "a long turn stops when the bar drops" {
  tab = open_tab("/")
  pick(tab, 17)
  wait(2s)
  expect is_bar_down(tab) and logged_turns(tab) == ["10 clicks clockwise"]
}

test "a double click makes one turn" {
  tab = open_tab("/")
  pick(tab, 1)
  wait(150ms)
  pick(tab, 1)
  wait(2s)
  expect logged_turns(tab) == ["1 click clockwise"]
}

test "starting over in the middle of a long turn leaves none of it to come" {
  tab = open_tab("/")
  pick(tab, -18)
  wait(300ms)
  tab.click("Start over")
  wait(2s)
  expect logged_turns(tab).is_empty()
}

test "undoing a long turn while it plays takes back all of it" {
  tab = open_tab("/")
  pick(tab, -18)
  wait(300ms)
  tab.click("Undo turn")
  wait(2s)
  expect logged_turns(tab).is_empty()
}

test "taking hold of the dial stops a long turn where it is" {
  tab = open_tab("/")
  pick(tab, -18)
  wait(300ms)
  tab.point_at(css(".handle"), 40.0, 40.0)
  tab.pointer_down()
  wait(2s)
  expect logged_turns(tab) == ["5 clicks counterclockwise"]
}

// Each control, and the log that it leaves if it's used five clicks into a longer turn.
const interruptions: List<(Str, Str)> = [
  ("Cabinet", "5"),
  ("How to play", "5"),
  ("Sound", "5"),
  ("Planning", "5"),
  ("Hint", "5"),
  ("One click counterclockwise", "6"),
  ("One click clockwise", "5 1"),
  ("Undo click", "4"),
  ("Undo turn", ""),
  ("Start over", ""),
]

const key_interruptions: List<(Str, Str)> = [
  ("h", "5"), ("left", "6"), ("right", "5 1"), ("backspace", "4"), ("z", ""), ("r", ""),
]

fn five_clicks_into_a_turn() -> BrowserTab {
  tab = open_tab("/")
  pick(tab, -18)
  wait(300ms)
  expect logged_turns(tab) == ["5 clicks counterclockwise"]
  tab
}

fn log_at_rest(tab: BrowserTab) -> Text {
  wait(2s)
  tab.texts(css(".turn-log li")).join(" ")
}

test "every button stops a long turn where it is" {
  set_time_limit(2m)
  (control, log) = interruptions[each(0..interruptions.size)]
  tab = five_clicks_into_a_turn()

  // A control that's added to the page needs a row in the list.
  expect tab.count(css("button, a, input, select")) == interruptions.size
  tab.click(control)
  expect log_at_rest(tab) == log
}

test "every key stops a long turn where it is" {
  set_time_limit(2m)
  expect keys.commands.size == key_interruptions.size
  (key, log) = key_interruptions[each(0..key_interruptions.size)]
  tab = five_clicks_into_a_turn()
  tab.press(key)
  expect log_at_rest(tab) == log
}

test "picking on the forecast stops a long turn, and makes no other until the next pick" {
  tab = five_clicks_into_a_turn()
  pick(tab, each(-18, 6))
  expect log_at_rest(tab) == "5"
  pick(tab, 2)
  expect log_at_rest(tab) == "5 2"
}

test "a double click makes the whole of a long turn" {
  tab = open_tab("/")
  pick(tab, -18)
  wait(150ms)
  pick(tab, -18)
  expect log_at_rest(tab) == "18"
}

test "a quick pick somewhere else isn't a double click" {
  tab = open_tab("/")
  pick(tab, -18)
  wait(150ms)
  pick(tab, 6)
  expect log_at_rest(tab) == "3"
}

test "a double click that stops a long turn doesn't start another" {
  tab = five_clicks_into_a_turn()
  pick(tab, 6)
  wait(150ms)
  pick(tab, 6)
  expect log_at_rest(tab) == "5"
}

test "a press just after a long turn has ended doesn't start another" {
  tab = five_clicks_into_a_turn()
  wait(900ms)
  expect logged_turns(tab) == ["18 clicks counterclockwise"]
  pick(tab, 6)
  expect log_at_rest(tab) == "18"
}

test "going Back in the middle of a long turn leaves none of it for the safe before" {
  tab = open_tab("/?safe=orrery")
  tab.click("Cabinet")
  tab.click(css("a[href$=music_box]"))
  pick(tab, -18)
  wait(300ms)
  expect logged_turns(tab) == ["5 clicks counterclockwise"]
  tab.back()
  expect log_at_rest(tab) == "" and tab.texts(css("h2")) == ["The Orrery"]
}

test "what's left of a turn that opened the safe isn't made on the next attempt" {
  tab = open_tab("/")
  pick(tab, 19)
  wait(700ms)
  tab.click(each("Play again", "Next safe"))
  expect log_at_rest(tab) == "" and not is_bar_down(tab)
}

test "letting go outside the chart makes no turn" {
  tab = open_tab("/")
  point_at_turn(tab, 5)
  tab.pointer_down()
  tab.point_at(css(".caption"), 50.0, 10.0)
  tab.pointer_up()
  wait(2s)
  expect logged_turns(tab).is_empty()
}

test "a finger slides to aim and lifts to turn, unless the touch is canceled" {
  hand = open_with(:finger, "music_box", width: 1280, height: 800)
  tab = hand.tab
  hand.land(spot_on_forecast(tab, 5))
  tab.cancel_touch()
  expect tab.count(css(".ghost-notch")) == 0
  hand.land(spot_on_forecast(tab, 5))
  hand.slide(spot_on_forecast(tab, -9))
  hand.lift()
  wait(2s)
  expect logged_turns(tab) == ["9 clicks counterclockwise"]
}

// The first finger is on -15, and the second on +6.
fn two_fingers_on_forecast(tab: BrowserTab) -> (Hand, Hand) {
  first = Hand { tab, pointer: :finger }
  second = first.second_finger()
  first.land(spot_on_forecast(tab, -15))
  second.land(spot_on_forecast(tab, 6))
  (first, second)
}

test "a second finger makes the turn that it picked, and not the one under the first" {
  tab = open_tab("/")
  (first, second) = two_fingers_on_forecast(tab)
  first.slide(spot_on_forecast(tab, -17))
  second.lift()
  first.lift()
  wait(2s)
  expect logged_turns(tab) == ["6 clicks clockwise"]
}

type Meddling = finger_slides | finger_slides_off | finger_lifts | mouse_passes

fn meddle(hand: Hand, meddling: Meddling) {
  tab = hand.tab
  match meddling {
    :finger_slides => hand.slide(spot_on_forecast(tab, -4))
    :finger_slides_off => hand.slide(spot_on_forecast(tab, -22))
    :finger_lifts => hand.lift()
    :mouse_passes => {
      point_at_turn(tab, 13)
      tab.hover(css("h1"))
    }
  }
}

test "whatever other pointers do, the last one to press has its turn previewed and made" {
  set_time_limit(2m)
  tab = open_tab("/")
  (first, second) = two_fingers_on_forecast(tab)
  meddle(first, Meddling.all[each(0..Meddling.all.size)])
  expect caption(tab) == "Turning 6 clicks clockwise leaves nothing set."
  second.lift()
  expect log_at_rest(tab) == "6"
}
