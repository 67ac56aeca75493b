// Which pointer the dial and the forecast obey, and when they let go of it.
import test_tabs { BrowserTab, css, open_tab }
import ../testing/hand { Hand, open_with, spot_on_dial, spot_on_forecast }
import ../testing/screen { caption, log, log_at_rest, notch_angles }
import ../testing/steps { point_at_turn, sweep }

with test_tabs

test "a second finger on the dial is ignored, and a canceled touch lets go" {
  first = open_with(:finger, "music_box", width: 1280, height: 800)
  (second, tab) = (first.second_finger(), first.tab)
  dial = tab.bounding_box(css(".handle"))
  first.land(spot_on_dial(dial, 0.0))
  second.land(spot_on_dial(dial, 90.0))
  second.slide(spot_on_dial(dial, 170.0))
  first.slide(spot_on_dial(dial, 20.0))
  expect notch_angles(tab) == [90, 120, 180] and tab.count(css(".held")) == 1
  tab.cancel_touch()
  expect tab.count(css(".held")) == 0
}

// A context menu can take the mouse in the middle of a drag, and the page then hears no release.
test "the dial lets go of a mouse whose release it never heard" {
  tab = open_tab("/")
  sweep(tab, [0.0])
  tab.pointer_down()

  // A move that's fired like this has no button down.
  tab.fire_event(css(".handle"), each("lostpointercapture", "pointermove"))
  sweep(tab, [50.0, 100.0])
  expect notch_angles(tab) == [60, 120, 180]
}

// The first finger is on -15, and the second on +6.
fn two_fingers_on_forecast(tab: BrowserTab) -> (Hand, Hand) {
  first = Hand { tab, pointer: :finger }
  second = first.second_finger()
  first.land(spot_on_forecast(tab, -15))
  second.land(spot_on_forecast(tab, 6))
  (first, second)
}

test "a second finger on the forecast makes its own turn, and not the first one's" {
  tab = open_tab("/")
  (first, second) = two_fingers_on_forecast(tab)
  first.slide(spot_on_forecast(tab, -17))
  second.lift()
  first.lift()
  expect log_at_rest(tab) == [6]
}

type Meddling = finger_slides | finger_slides_off | finger_lifts | mouse_passes

fn meddle(hand: Hand, meddling: Meddling) {
  tab = hand.tab
  match meddling {
    :finger_slides => hand.slide(spot_on_forecast(tab, -4))
    :finger_slides_off => hand.slide(spot_on_forecast(tab, -22))
    :finger_lifts => hand.lift()
    :mouse_passes => {
      point_at_turn(tab, 13)
      tab.hover(css("h1"))
    }
  }
}

test "whatever other pointers do, the last one to press has its turn previewed and made" {
  set_time_limit(2m)
  tab = open_tab("/")
  (first, second) = two_fingers_on_forecast(tab)
  meddle(first, Meddling.all[each(0..Meddling.all.size)])
  expect caption(tab) == "Turning 6 clicks clockwise leaves nothing set."
  second.lift()
  expect log_at_rest(tab) == [6]
}

test "once a press has been taken away, that pointer turns nothing" {
  set_time_limit(2m)
  surface = css(each(".handle", ".plot"))
  tab = open_tab("/")
  tab.point_at(surface, 90.0, 10.0)
  tab.pointer_down()
  tab.fire_event(surface, each("pointercancel", "lostpointercapture"))
  tab.point_at(surface, 160.0, 60.0)
  tab.pointer_up()
  expect log(tab).is_empty()

  // The next press works as usual.
  tab.point_at(surface, 90.0, 10.0)
  tab.pointer_down()
  tab.point_at(surface, 160.0, 60.0)
  tab.pointer_up()
  expect log(tab).size == 1
}

test "the right button turns nothing, on the forecast or the dial" {
  tab = open_tab("/?safe=writing_case")
  point_at_turn(tab, 7)
  tab.right_click(css(".plot"))
  tab.right_click(css(".handle"))
  expect log_at_rest(tab).is_empty()
}
