// A double click counts once on the forecast, and never falls through to another control.
import test_tabs { BoundingBox, BrowserTab, css, open_tab, wait }
import ../layout { Point }
import ../testing/hand { Hand, Pointer, mouse_in, open_with, spot_in, spot_on_forecast }
import ../testing/samples { all_but_last_click, vault_solution }
import ../testing/screen { is_bar_down, log, log_at_rest, planned_turns }
import ../testing/steps { five_clicks_into_a_turn, open_planning, pick, play, write }

with test_tabs

test "a double click on the forecast makes one turn" {
  tab = open_tab("/")
  pick(tab, 1)
  wait(150ms)
  pick(tab, 1)
  expect log_at_rest(tab) == [1]
}

test "a double click makes the whole of a long turn" {
  tab = open_tab("/")
  pick(tab, -18)
  wait(150ms)
  pick(tab, -18)
  expect log_at_rest(tab) == [-18]
}

test "a quick pick somewhere else isn't a double click" {
  tab = open_tab("/")
  pick(tab, -18)
  wait(150ms)
  pick(tab, 6)
  expect log_at_rest(tab) == [-3]
}

test "a double click on the forecast puts in one line" {
  tab = open_planning("writing_case")
  pick(tab, 7)
  wait(150ms)
  pick(tab, 7)
  expect planned_turns(tab) == [7]
}

test "a double click on the forecast goes by its column, and a slower pair is two presses" {
  (row, pause, lines) = each((2, 100ms, [7][..]), (0, 500ms, [7, 7][..]))
  tab = open_planning("writing_case")
  mouse_in(tab).tap(spot_on_forecast(tab, 7))
  wait(pause)
  mouse_in(tab).tap(spot_on_forecast(tab, 7, row: row))
  expect planned_turns(tab) == lines
}

test "a double click on Run plan runs it once, at the usual pace" {
  tab = open_planning("orrery")
  write(tab, [-18])
  tab.double_click("Run plan")
  wait(300ms)
  expect log(tab) == [-5] and planned_turns(tab) == [-13]
}

test "a double click on Delete leaves the line that takes its place" {
  tab = open_planning("orrery")
  write(tab, [1, 2, 3])
  tab.hover("Delete line 1")
  for _ in 0..2 {
    tab.pointer_down()
    tab.pointer_up()
  }

  expect planned_turns(tab) == [2, 3]
}

test "a double click that stops a long turn doesn't start another" {
  tab = five_clicks_into_a_turn()
  pick(tab, 6)
  wait(150ms)
  pick(tab, 6)
  expect log_at_rest(tab) == [-5]
}

fn double_click(tab: BrowserTab, target: Str) {
  tab.hover(target)
  mouse_in(tab).tap_quickly(spot_in(tab.bounding_box(target)), times: 2)
  wait(2s)
}

test "the tap that opens a safe doesn't go on to press Next safe" {
  hand = open_with(:finger, "queens_vault")
  tab = hand.tab
  play(tab, all_but_last_click(vault_solution))
  hand.scroll_to(175.0)
  spot = spot_on_forecast(tab, 1, row: 4)
  hand.tap(spot)
  wait(2s)
  expect tab.texts(css("h2")) == ["The Queen’s Vault"] and is_bar_down(tab)
  finger = BoundingBox { x: spot.x, y: spot.y, width: 1.0, height: 1.0 }
  expect tab.bounding_box("Next safe").overlaps(finger)
}

test "a double click on Play again makes no turn" {
  tab = open_tab("/?safe=queens_vault")
  play(tab, vault_solution)
  double_click(tab, "Play again")
  expect log(tab).is_empty()
}

test "a double click in the cabinet makes no turn on the safe that it chose" {
  tab = open_tab("/")
  tab.click("Cabinet")
  double_click(tab, css("a[href$=sleeping_cat]"))
  expect tab.texts(css("h2")) == ["The Sleeping Cat"] and log(tab).is_empty()
}

// A phone or a desktop, with a window that's tall enough that nothing scrolls.
fn sleeping_cat(pointer: Pointer) -> Hand {
  (width, height) = if pointer == :finger { (390, 1200) } else { (1280, 800) }
  open_with(pointer, "sleeping_cat", width: width, height: height)
}

fn expect_no_more_from_tapping(hand: Hand, spot: Point) {
  after_one = hand.tab.screen()
  hand.tap_quickly(spot, times: 3)
  expect hand.tab.screen() == after_one
}

test "wherever the forecast is pressed to open a safe, and however often, that's all that happens" {
  set_time_limit(2m)
  hand = sleeping_cat(each(Pointer.mouse, :finger))
  tab = hand.tab
  play(tab, [7, -6, 2])
  spot = spot_on_forecast(tab, 1, row: each(0..5))
  hand.tap_quickly(spot)
  expect tab.texts(css("h2")) == ["The Sleeping Cat"] and is_bar_down(tab)
  expect_no_more_from_tapping(hand, spot)
}

table Panel | controls: Str                   | count: Int {
  victory   | ".victory :is(a, button)"       | 2
  cabinet   | "dialog.cabinet :is(a, button)" | 18
  help      | "dialog.help :is(a, button)"    | 1
}

fn expect_one_press_to_count(pointer: Pointer, panel: Panel, index: Int) {
  hand = sleeping_cat(pointer)
  tab = hand.tab
  match panel {
    :victory => play(tab, [7, -6, 3])
    :cabinet => tab.click("Cabinet")
    :help => tab.click("How to play")
  }

  controls = tab.bounding_boxes(css(panel.controls))
  expect controls.size == panel.count
  spot = spot_in(controls[index])
  hand.tap_quickly(spot)
  expect tab.count(css(panel.controls)) == 0
  expect_no_more_from_tapping(hand, spot)
}

test "quick clicks on any control that then goes do just what the first one did" {
  set_time_limit(5m)
  panel = Panel.all[each(0..Panel.all.size)]
  expect_one_press_to_count(:mouse, panel, each(0..panel.count))
}

test "quick taps on any control that then goes do just what the first one did" {
  set_time_limit(5m)
  panel = Panel.all[each(0..Panel.all.size)]
  expect_one_press_to_count(:finger, panel, each(0..panel.count))
}

// Start over disables itself, and a press on Hint would cost the third star.
test "a double click on a button that disables itself doesn't press its neighbor" {
  hand = sleeping_cat(:mouse)
  tab = hand.tab
  play(tab, [2])
  edge = spot_in(tab.bounding_box("Start over"), across: 1.0).toward(270.0, 3.0)
  neighbor = spot_in(tab.bounding_box("Hint"), across: 0.0).toward(90.0, 2.5)
  hand.tap_quickly(edge)
  hand.tap_quickly(neighbor)
  expect log(tab).is_empty() and tab.count(css(".hint")) == 0
  wait(200ms)
  hand.tap(neighbor)
  expect tab.count(css(".hint")) == 1
}

test "every quick press counts on a button that stays" {
  hand = sleeping_cat(each(Pointer.mouse, :finger))
  tab = hand.tab
  for (button, presses) in [("One click counterclockwise", 5), ("Undo click", 2), ("Sound", 2)] {
    hand.tap_quickly(spot_in(tab.bounding_box(button)), times: presses)
  }

  expect log(tab) == [-3]
  expect tab.attribute("Sound", "aria-pressed") == "true"
}

test "what took a control's place can be pressed after a pause" {
  hand = sleeping_cat(each(Pointer.mouse, :finger))
  tab = hand.tab
  play(tab, [7, -6, 3])
  again = spot_in(tab.bounding_box("Play again"))
  hand.tap_quickly(again)
  wait(200ms)
  hand.tap_quickly(again)
  expect log(tab).size == 1
}

// The stars' panel is taller than a small forecast, and its buttons will come where the plan's are.
test "on an upright phone, a double click on Run plan that opens the safe leaves it open" {
  tab = open_planning("tea_caddy")
  tab.resize(320, 568)
  play(tab, [5, -1])
  write(tab, [-1])
  tab.hover("Run plan")
  tab.point_at("Run plan", 80.0, 10.0)
  spot = tab.bounding_box("Run plan")
  for _ in 0..2 {
    tab.pointer_down()
    tab.pointer_up()
    wait(100ms)
  }

  expect is_bar_down(tab) and tab.bounding_box("Run plan") == spot
}
