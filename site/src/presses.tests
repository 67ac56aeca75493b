import test_tabs { BoundingBox, BrowserTab, css, open_tab, wait }
import ./layout { Point }
import ./testing/hand { Hand, Pointer, mouse_in, open_with, spot_in, spot_on_forecast }
import ./testing/samples { all_but_last_click, vault_solution }
import ./testing/screen { is_bar_down, log }
import ./testing/steps { play }

with test_tabs

fn double_click(tab: BrowserTab, target: Str) {
  tab.hover(target)
  mouse_in(tab).tap_quickly(spot_in(tab.bounding_box(target)), times: 2)
  wait(2s)
}

test "the tap that opens a safe doesn't go on to press Next safe" {
  hand = open_with(:finger, "queens_vault")
  tab = hand.tab
  play(tab, all_but_last_click(vault_solution))
  hand.scroll_to(175.0)
  spot = spot_on_forecast(tab, 1, row: 4)
  hand.tap(spot)
  wait(2s)
  expect tab.texts(css("h2")) == ["The Queen’s Vault"] and is_bar_down(tab)
  finger = BoundingBox { x: spot.x, y: spot.y, width: 1.0, height: 1.0 }
  expect tab.bounding_box("Next safe").overlaps(finger)
}

test "a double click on Play again makes no turn" {
  tab = open_tab("/?safe=queens_vault")
  play(tab, vault_solution)
  double_click(tab, "Play again")
  expect log(tab).is_empty()
}

test "a double click in the cabinet makes no turn on the safe that it chose" {
  tab = open_tab("/")
  tab.click("Cabinet")
  double_click(tab, css("a[href$=sleeping_cat]"))
  expect tab.texts(css("h2")) == ["The Sleeping Cat"] and log(tab).is_empty()
}

// A phone or a desktop, with a window that's tall enough that nothing scrolls.
fn sleeping_cat(pointer: Pointer) -> Hand {
  (width, height) = if pointer == :finger { (390, 1200) } else { (1280, 800) }
  open_with(pointer, "sleeping_cat", width: width, height: height)
}

fn expect_no_more_from_tapping(hand: Hand, spot: Point) {
  after_one = hand.tab.screen()
  hand.tap_quickly(spot, times: 3)
  expect hand.tab.screen() == after_one
}

test "wherever the forecast is pressed to open a safe, and however often, that's all that happens" {
  set_time_limit(2m)
  hand = sleeping_cat(each(Pointer.mouse, :finger))
  tab = hand.tab
  play(tab, [7, -6, 2])
  spot = spot_on_forecast(tab, 1, row: each(0..5))
  hand.tap_quickly(spot)
  expect tab.texts(css("h2")) == ["The Sleeping Cat"] and is_bar_down(tab)
  expect_no_more_from_tapping(hand, spot)
}

table Panel | controls: Str                   | count: Int {
  victory   | ".victory :is(a, button)"       | 2
  cabinet   | "dialog.cabinet :is(a, button)" | 18
  help      | "dialog.help :is(a, button)"    | 1
}

fn expect_one_press_to_count(pointer: Pointer, panel: Panel, index: Int) {
  hand = sleeping_cat(pointer)
  tab = hand.tab
  match panel {
    :victory => play(tab, [7, -6, 3])
    :cabinet => tab.click("Cabinet")
    :help => tab.click("How to play")
  }

  controls = tab.bounding_boxes(css(panel.controls))
  expect controls.size == panel.count
  spot = spot_in(controls[index])
  hand.tap_quickly(spot)
  expect tab.count(css(panel.controls)) == 0
  expect_no_more_from_tapping(hand, spot)
}

test "quick clicks on any control that then goes do just what the first one did" {
  set_time_limit(5m)
  panel = Panel.all[each(0..Panel.all.size)]
  expect_one_press_to_count(:mouse, panel, each(0..panel.count))
}

test "quick taps on any control that then goes do just what the first one did" {
  set_time_limit(5m)
  panel = Panel.all[each(0..Panel.all.size)]
  expect_one_press_to_count(:finger, panel, each(0..panel.count))
}

test "every quick press counts on a button that stays" {
  hand = sleeping_cat(each(Pointer.mouse, :finger))
  tab = hand.tab
  for (button, presses) in [("One click counterclockwise", 5), ("Undo click", 2), ("Sound", 2)] {
    hand.tap_quickly(spot_in(tab.bounding_box(button)), times: presses)
  }

  expect log(tab) == [-3]
  expect tab.attribute("Sound", "aria-pressed") == "true"
}

test "what took a control's place can be pressed after a pause" {
  hand = sleeping_cat(each(Pointer.mouse, :finger))
  tab = hand.tab
  play(tab, [7, -6, 3])
  again = spot_in(tab.bounding_box("Play again"))
  hand.tap_quickly(again)
  wait(200ms)
  hand.tap_quickly(again)
  expect log(tab).size == 1
}

test "once a press has been taken away, that pointer turns nothing" {
  set_time_limit(2m)
  surface = css(each(".handle", ".plot"))
  tab = open_tab("/")
  tab.point_at(surface, 90.0, 10.0)
  tab.pointer_down()
  tab.fire_event(surface, each("pointercancel", "lostpointercapture"))
  tab.point_at(surface, 160.0, 60.0)
  tab.pointer_up()
  expect log(tab).is_empty()

  // The next press works as usual.
  tab.point_at(surface, 90.0, 10.0)
  tab.pointer_down()
  tab.point_at(surface, 160.0, 60.0)
  tab.pointer_up()
  expect log(tab).size == 1
}
