// A drag of the dial makes just the clicks that the hand made, wherever the page is scrolled.
import test_tabs { css, open_tab }
import ../testing/hand { Hand, Pointer, open_with, spot_on_dial }
import ../testing/screen { is_bar_down, log, notch_angles, score }
import ../testing/steps { play, sweep }

with test_tabs

test "the dial follows a drag, and only while it's held" {
  tab = open_tab("/")
  sweep(tab, [-60.0, 0.0])
  tab.pointer_down()
  sweep(tab, [25.0, 50.0])
  tab.pointer_up()
  sweep(tab, [120.0])
  expect notch_angles(tab) == [150, 150, 180]
}

test "a fast drag past the opening click still drops the bar there" {
  tab = open_tab("/")
  sweep(tab, [0.0])
  tab.pointer_down()
  sweep(tab, [100.0, 220.0])
  tab.pointer_up()
  expect is_bar_down(tab) and notch_angles(tab) == [0, 0, 0]
}

fn drag_after_hint(hand: Hand, from: F64, through: F64) {
  tab = hand.tab
  tab.click("Hint")
  hand.scroll_to_foot()
  safe = tab.bounding_box(css(".case"))
  hand.drag(from, through)
  expect tab.bounding_box(css(".case")) == safe
  expect score(tab)[0] == "0" and tab.count(css(".hint")) == 0 and not is_bar_down(tab)
}

test "a drag that finishes a hint at the foot of the page makes just its own clicks" {
  set_time_limit(2m)
  (safe, through, clicks) = each(("writing_case", 113.0, 7), ("tea_caddy", 83.0, 5))
  hand = open_with(:finger, safe)
  drag_after_hint(hand, each(0.0, 90.0), through)
  expect log(hand.tab) == [clicks]
}

test "a mouse's drag of over a lap that finishes a hint makes just its own clicks" {
  set_time_limit(2m)
  hand = open_with(:mouse, "queens_vault", width: 1280, height: 600)
  drag_after_hint(hand, 270.0, -383.0)
  expect log(hand.tab) == [-25]
}

test "a drag that forgives a slip at the foot of the page makes just its own clicks" {
  set_time_limit(2m)
  hand = open_with(:finger, "queens_vault")
  play(hand.tab, [-3, 2, -3, 2, -3, 2, -1])
  hand.scroll_to_foot()
  hand.drag(each(90.0, 0.0, 270.0), 112.0)
  expect log(hand.tab) == [-3, 2, -3, 2, -3, 8] and score(hand.tab)[0] == "5"
}

test "the page scrolling under a hand that's on the dial makes no clicks" {
  set_time_limit(2m)
  hand = open_with(each(Pointer.finger, :mouse), "queens_vault")
  (from, way) = each((0.0, 1), (90.0, -1), (200.0, -1), (270.0, 1))
  dial = hand.tab.bounding_box(css(".handle"))
  hand.land(spot_on_dial(dial, from))

  // Going to a control that's out of sight scrolls the page down, and then up again.
  for index, control in ["Hint", "Cabinet"] {
    scrolled = hand.scrolled()
    hand.tab.focus(control)
    expect hand.scrolled() != scrolled
    hand.slide(spot_on_dial(dial, from + F64(way * (index + 1)) * 47.0))
    expect log(hand.tab) == [way * (index + 1) * 3]
  }
}
