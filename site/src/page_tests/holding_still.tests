// Nothing moves from under the hand, wherever the page is scrolled.
import random
import test_tabs { BrowserTab, css, wait }
import ../testing/hand { Hand, open_with, spot_in }
import ../testing/samples { all_but_last_click, vault_solution }
import ../testing/screen { is_bar_down, log, planned_turns }
import ../testing/steps { play, write }

with test_tabs

fn planned_vault(lines: [Int], turns: [Int]) -> Hand {
  hand = open_with(:finger, "queens_vault")
  hand.tab.click("Planning")
  write(hand.tab, lines)
  hand.tab.focus("Run plan")
  play(hand.tab, turns)
  hand
}

fn tap_twice_at_foot(hand: Hand, button: Str, across: F64, down: F64) {
  hand.scroll_to_foot()
  spot = spot_in(hand.tab.bounding_box(button), across: across, down: down)
  for _ in 0..2 {
    hand.tap(spot)
    wait(1s)
  }
}

test "two taps on Undo after a hint undo twice, and leave the plan as written" {
  set_time_limit(2m)
  (button, across, left) = each(("Undo turn", 0.9, List<Int>()), ("Undo click", 0.5, [-3]))
  hand = planned_vault(vault_solution, [-3, 2])
  hand.tab.click("Hint")
  tap_twice_at_foot(hand, button, across, 0.5)
  expect (log(hand.tab), planned_turns(hand.tab)) == (left, vault_solution)
}

test "two taps on Undo that take a row off the log leave the plan as written" {
  set_time_limit(2m)
  hand = planned_vault(vault_solution + [-5], [-3, 2, -3, 2, -3, 2, -3])
  tap_twice_at_foot(hand, "Undo turn", 0.9, 0.1)
  expect (log(hand.tab), planned_turns(hand.tab)) == ([-3, 2, -3, 2, -3], vault_solution + [-5])
}

// Each layout, and the narrowest windows of some, where words wrap.
const windows = [
  (300, 568), (390, 844), (568, 320), (590, 360), (844, 390), (768, 1024), (1280, 600), (1280, 800),
]

// The keys for a slip, a longer turn, each Undo and a hint.
const moves = ["left", "right", "left left", "right right", "backspace", "z", "h"]

const controls = ".case, .switch, .handle, .plot, button:not(.victory *, .lines *)"

fn expect_to_hold_still(tab: BrowserTab, parts: Str, keys: Str) {
  before = tab.bounding_boxes(css(parts))
  for key in keys.words() {
    tab.press(key)
    expect (key, tab.bounding_boxes(css(parts))) == (key, before)
  }
}

// Whatever comes and goes on the page, from wherever it's been scrolled.
test "no turn, Undo, hint or opening moves the safe or a control, and none changes the plan" {
  set_time_limit(5m)
  (width, height) = windows[each(0..windows.size)]
  lines = each(List<Int>(), vault_solution)
  hand = open_with(:mouse, "queens_vault", width: width, height: height)
  tab = hand.tab
  if not lines.is_empty() { tab.click("Planning") }
  write(tab, lines)
  tab.focus("Hint")

  // The count of changes gains a digit on the way, and the log a row or two.
  for _ in 0..6 { expect_to_hold_still(tab, controls, "right right left left") }
  var rng = random.new(width * height + lines.size)
  for _ in 0..20 {
    hand.scroll_to_foot()
    if rng.below(3) == 0 { hand.scroll_by(-F64(rng.below(200))) }
    expect_to_hold_still(tab, controls, moves[rng.below(moves.size)])
  }

  expect_to_hold_still(tab, controls, "h r")
  expect planned_turns(tab) == lines
  play(tab, all_but_last_click(vault_solution))
  hand.scroll_to_foot()
  expect_to_hold_still(tab, ".case, .switch, .controls button", "right")
  expect is_bar_down(tab)
}

type Release = scrolling_up | turning_the_tablet

test "the room that's left at the foot of the page goes when it's no longer needed" {
  set_time_limit(2m)
  hand = open_with(:finger, "queens_vault", width: 768, height: 1024)
  tab = hand.tab
  bare = tab.bounding_box(css("main")).height
  for _ in 0..20 { play(tab, [2, -2]) }
  hand.scroll_to_foot()
  tab.press("r")
  expect tab.bounding_box(css("main")).height > bare
  match each(Release.scrolling_up, :turning_the_tablet) {
    :scrolling_up => {
      hand.scroll_to(0.0)
      expect tab.bounding_box(css("main")).height == bare
    }
    :turning_the_tablet => {
      tab.resize(1024, 768)
      expect tab.bounding_box(css("main")).height < 768.0
    }
  }
}
