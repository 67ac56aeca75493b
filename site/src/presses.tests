import test_tabs { BoundingBox, BrowserTab, css, open_blank_tab, open_tab, wait }
import ./testing/browsing { is_bar_down, logged_turns, play }
import ./testing/hand { open_with, spot_in }

with test_tabs

// One more click clockwise opens the Queen's Vault, whose chart is as tall as any.
const all_but_the_last_click = [-25, 13, -10, 8, -4, 1]

fn double_click(tab: BrowserTab, target: Str) {
  tab.hover(target)
  for _ in 0..2 {
    tab.pointer_down()
    tab.pointer_up()
    wait(120ms)
  }

  wait(2s)
}

test "the tap that opens a safe doesn't go on to press Next safe" {
  hand = open_with(:finger, "queens_vault")
  tab = hand.tab
  play(tab, all_but_the_last_click)
  hand.scroll_to(175.0)
  spot = spot_in(tab.bounding_box(css(".plot")), across: 0.5 + 1.0 / 62.0, down: 0.65)
  hand.tap(spot)
  wait(2s)
  expect tab.texts(css("h2")) == ["The Queen’s Vault"] and is_bar_down(tab)
  finger = BoundingBox { x: spot.x, y: spot.y, width: 1.0, height: 1.0 }
  expect tab.bounding_box("Next safe").overlaps(finger)
}

test "a double click on Play again makes no turn" {
  tab = open_tab("/?safe=queens_vault")
  play(tab, all_but_the_last_click + [1])
  double_click(tab, "Play again")
  expect logged_turns(tab).is_empty()
}

test "a double click in the cabinet makes no turn on the safe that it chose" {
  tab = open_tab("/")
  tab.click("Cabinet")
  double_click(tab, css("a[href$=sleeping_cat]"))
  expect tab.texts(css("h2")) == ["The Sleeping Cat"] and logged_turns(tab).is_empty()
}

// Both windows are tall enough that nothing scrolls.
type Device = desktop | phone

fn sleeping_cat(device: Device) -> BrowserTab {
  tab = open_blank_tab()
  if device == :phone {
    tab.add_touch_screen()
    tab.resize(390, 1200)
  }

  tab.visit("/?safe=sleeping_cat")
  tab
}

// The middle of a part of the window, as a place in the topmost layer of the page.
fn middle(tab: BrowserTab, box: BoundingBox) -> (Text, F64, F64) {
  layer = css(if tab.count(css("dialog")) > 0 { "dialog" } else { "html" })
  frame = tab.bounding_box(layer)
  (layer, box.x + box.width / 2.0 - frame.x, box.y + box.height / 2.0 - frame.y)
}

fn point_at(tab: BrowserTab, box: BoundingBox) {
  (layer, x, y) = middle(tab, box)
  tab.point_at(layer, x, y)
}

// Presses whatever is there now.
fn press(tab: BrowserTab, device: Device, box: BoundingBox) {
  if device == :phone {
    (layer, x, y) = middle(tab, box)
    tab.finger_down(layer, x, y)
    tab.finger_up()
  } else {
    point_at(tab, box)
    tab.pointer_down()
    tab.pointer_up()

    // The mouse may now be over the forecast, and previewing a turn is fine.
    point_at(tab, box)
  }

  wait(120ms)
}

fn expect_no_more_from_pressing(tab: BrowserTab, device: Device, box: BoundingBox) {
  after_one = tab.screen()
  for _ in 0..3 { press(tab, device, box) }
  expect tab.screen() == after_one
}

test "wherever the forecast is pressed to open a safe, and however often, that's all that happens" {
  set_time_limit(2m)
  device = each(Device.desktop, :phone)
  tab = sleeping_cat(device)
  play(tab, [7, -6, 2])

  // The chart is 62 columns wide, so this is the turn of one click clockwise.
  lane = tab.bounding_boxes(css(".lane"))[each(0..5)]
  column = BoundingBox { ..lane, x: lane.x + lane.width / 62.0 }
  press(tab, device, column)
  expect tab.texts(css("h2")) == ["The Sleeping Cat"] and is_bar_down(tab)
  expect_no_more_from_pressing(tab, device, column)
}

table Panel | controls: Str                   | count: Int {
  victory   | ".victory :is(a, button)"       | 2
  cabinet   | "dialog.cabinet :is(a, button)" | 18
  help      | "dialog.help :is(a, button)"    | 1
}

fn expect_one_press_to_count(device: Device, panel: Panel, index: Int) {
  tab = sleeping_cat(device)
  match panel {
    :victory => play(tab, [7, -6, 3])
    :cabinet => tab.click("Cabinet")
    :help => tab.click("How to play")
  }

  controls = tab.bounding_boxes(css(panel.controls))
  expect controls.size == panel.count
  press(tab, device, controls[index])
  expect tab.count(css(panel.controls)) == 0
  expect_no_more_from_pressing(tab, device, controls[index])
}

test "quick clicks on any control that then goes do just what the first one did" {
  set_time_limit(5m)
  panel = Panel.all[each(0..Panel.all.size)]
  expect_one_press_to_count(:desktop, panel, each(0..panel.count))
}

test "quick taps on any control that then goes do just what the first one did" {
  set_time_limit(5m)
  panel = Panel.all[each(0..Panel.all.size)]
  expect_one_press_to_count(:phone, panel, each(0..panel.count))
}

test "every quick press counts on a button that stays" {
  device = each(Device.desktop, :phone)
  tab = sleeping_cat(device)
  for (button, presses) in [("One click counterclockwise", 5), ("Undo click", 2), ("Sound", 2)] {
    box = tab.bounding_box(button)
    for _ in 0..presses { press(tab, device, box) }
  }

  expect logged_turns(tab) == ["3 clicks counterclockwise"]
  expect tab.attribute("Sound", "aria-pressed") == "true"
}

test "what took a control's place can be pressed after a pause" {
  device = each(Device.desktop, :phone)
  tab = sleeping_cat(device)
  play(tab, [7, -6, 3])
  again = tab.bounding_box("Play again")
  press(tab, device, again)
  wait(200ms)
  press(tab, device, again)
  expect logged_turns(tab).size == 1
}

test "once a press has been taken away, that pointer turns nothing" {
  set_time_limit(2m)
  surface = css(each(".handle", ".plot"))
  tab = open_tab("/")
  tab.point_at(surface, 90.0, 10.0)
  tab.pointer_down()
  tab.fire_event(surface, each("pointercancel", "lostpointercapture"))
  tab.point_at(surface, 160.0, 60.0)
  tab.pointer_up()
  expect logged_turns(tab).is_empty()

  // The next press works as usual.
  tab.point_at(surface, 90.0, 10.0)
  tab.pointer_down()
  tab.point_at(surface, 160.0, 60.0)
  tab.pointer_up()
  expect logged_turns(tab).size == 1
}
