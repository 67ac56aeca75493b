import test_tabs { css, wait }
import ./browsing { log, planned_turns }
import ./hand { Hand, Pointer, open_with, spot_in, spot_on_dial }
import ./layout { Point }

with test_tabs

fn vault(pointer: Pointer, is_planning: Bool) -> Hand {
  hand = open_with(pointer, "queens_vault")
  if is_planning { hand.tab.click("Planning") }
  hand
}

// A test's finger can't flick, so this scrolls in small steps, as a glide does.
fn glide(hand: Hand, pixels: F64) {
  for _ in 0..4 {
    wait(30ms)
    hand.scroll_by(pixels / 4.0)
  }
}

// The chart is 62 columns wide, and its top row has no dot near +10.
fn column(hand: Hand, clicks: Int) -> Point {
  spot_in(hand.tab.bounding_box(css(".plot")), across: 0.5 + F64(clicks) / 62.0, down: 0.05)
}

// The log and the plan, once any long turn has ended.
fn turns_at_rest(hand: Hand) -> (List<Int>, List<Int>) {
  wait(2s)
  (log(hand.tab), planned_turns(hand.tab))
}

test "a touch on the forecast that stops a glide picks nothing, and one half a second later does" {
  set_time_limit(2m)
  is_planning = each(false, true)
  hand = vault(:finger, is_planning)
  glide(hand, 80.0)
  hand.tap(column(hand, 10))
  expect turns_at_rest(hand) == ([], [])
  glide(hand, 80.0)
  wait(500ms)
  hand.tap(column(hand, 10))
  expect turns_at_rest(hand) == if is_planning { ([], [10]) } else { ([10], []) }
}
