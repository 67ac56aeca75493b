// A touch that only stops the page gliding turns nothing and writes nothing.
import random
import test_tabs { css, wait }
import ../testing/hand { Hand, Pointer, open_with, spot_in, spot_on_forecast }
import ../testing/screen { log, planned_turns }

with test_tabs

fn vault(pointer: Pointer, is_planning: Bool) -> Hand {
  hand = open_with(pointer, "queens_vault")
  if is_planning { hand.tab.click("Planning") }
  hand
}

// A test's finger can't flick, so this scrolls in small steps, as a glide does.
fn glide(hand: Hand, pixels: F64) {
  for _ in 0..4 {
    wait(30ms)
    hand.scroll_by(pixels / 4.0)
  }
}

// The log and the plan, once any long turn has ended.
fn turns_at_rest(hand: Hand) -> (List<Int>, List<Int>) {
  wait(2s)
  (log(hand.tab), planned_turns(hand.tab))
}

test "a touch on the forecast that stops a glide picks nothing, and one half a second later does" {
  set_time_limit(2m)
  is_planning = each(false, true)
  hand = vault(:finger, is_planning)
  glide(hand, 80.0)
  hand.tap(spot_on_forecast(hand.tab, 10))
  expect turns_at_rest(hand) == ([], [])
  glide(hand, 80.0)
  wait(500ms)
  hand.tap(spot_on_forecast(hand.tab, 10))
  expect turns_at_rest(hand) == if is_planning { ([], [10]) } else { ([10], []) }
}

// These two act on a finger's landing and lifting. Everything else waits for a click, which the
// browser doesn't send for a touch that stops a glide.
test "however a touch stops a glide, on the forecast or the dial, it changes nothing" {
  set_time_limit(3m)
  surface = css(each(".plot", ".handle"))
  hand = vault(:finger, each(false, true))
  tab = hand.tab
  hand.scroll_to(120.0)
  untouched = tab.screen()
  var rng = random.new(6)
  for round in 0..8 {
    way = if round % 2 == 0 { 1.0 } else { -1.0 }
    glide(hand, 40.0 * way)

    // Near its end, a glide may not move for several frames.
    wait(Duration.from_ms(rng.below(150)))
    box = tab.bounding_box(surface)
    hand.land(spot_in(box, across: 0.2 + 0.6 * rng.float(), down: 0.2 + 0.6 * rng.float()))
    wait(Duration.from_ms(rng.below(800)))
    hand.lift()
    wait(1s)
    expect tab.screen() == untouched
  }
}

test "a mouse can't stop a glide, so it picks straight after a scroll" {
  hand = vault(:mouse, false)
  glide(hand, 80.0)
  hand.tap(spot_on_forecast(hand.tab, 10))
  expect turns_at_rest(hand) == ([10], [])
}

test "a touch that stops a glide still stops a long turn" {
  hand = vault(:finger, false)
  hand.tap(spot_on_forecast(hand.tab, -28))
  glide(hand, 80.0)
  wait(150ms)
  hand.tap(spot_on_forecast(hand.tab, 10))
  expect turns_at_rest(hand) == ([-5], [])
}
