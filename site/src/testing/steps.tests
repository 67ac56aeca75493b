// What a player does, for the page tests. In every list of turns, clockwise is positive.
import test_tabs { BrowserTab, css, open_tab, wait }
import ./hand { mouse_in, spot_on_dial, spot_on_forecast }
import ./screen { log }

pub fn open_planning(safe: Str) -> BrowserTab {
  tab = open_tab("/?safe={safe}")
  tab.click("Planning")
  tab
}

// Makes turns by the arrow keys, which never scroll the page.
pub fn play(tab: BrowserTab, turns: [Int]) {
  for clicks in turns {
    for _ in 0..clicks.abs() {
      tab.press(if clicks > 0 { "right" } else { "left" })
    }
  }
}

// Makes a turn by the buttons beside the dial, which takes the mouse and the focus there.
pub fn turn(tab: BrowserTab, clicks: Int) {
  button = if clicks > 0 { "One click clockwise" } else { "One click counterclockwise" }
  for _ in 0..clicks.abs() { tab.click(button) }
}

// Types in a line for each turn, after the selected one.
pub fn write(tab: BrowserTab, turns: [Int]) {
  for clicks in turns {
    direction = css(".plan-panel form .direction")
    if tab.name_of(direction).ends_with(" clockwise") != (clicks > 0) { tab.click(direction) }
    tab.type("Clicks of new line", "{clicks.abs()}")
    tab.click(css(".plan-panel .add"))
  }
}

// Brings the forecast into sight, and points the mouse at a turn in its top row.
pub fn point_at_turn(tab: BrowserTab, clicks: Int) {
  tab.hover(css(".plot"))
  mouse_in(tab).slide(spot_on_forecast(tab, clicks))
}

pub fn pick(tab: BrowserTab, clicks: Int) {
  point_at_turn(tab, clicks)
  tab.pointer_down()
  tab.pointer_up()
}

// The keys' names have spaces between them.
pub fn press_keys(tab: BrowserTab, keys: Str) {
  for key in keys.words() { tab.press(key) }
}

pub fn run_to_the_end(tab: BrowserTab) {
  tab.click("Run plan")
  wait(5s)
}

// Leaves the Music Box's dial five clicks into a turn of -18.
pub fn five_clicks_into_a_turn() -> BrowserTab {
  tab = open_tab("/")
  pick(tab, -18)
  wait(300ms)
  expect log(tab) == [-5]
  tab
}

// Moves the mouse to each of these places on the dial, in degrees clockwise from its top.
pub fn sweep(tab: BrowserTab, bearings: [F64]) {
  dial = tab.bounding_box(css(".handle"))
  for degrees in bearings { mouse_in(tab).slide(spot_on_dial(dial, degrees)) }
}
