// Steps and readings that the page tests share.
import test_tabs { BrowserTab, css, open_tab }
import ./hand { mouse_in, spot_on_forecast }

pub fn turn(tab: BrowserTab, clicks: Int) {
  button = if clicks > 0 { "One click clockwise" } else { "One click counterclockwise" }
  for _ in 0..clicks.abs() { tab.click(button) }
}

pub fn style(tab: BrowserTab, selector: Str) -> Text {
  tab.attribute(css(selector), "style") else ""
}

// The angle at which a part is drawn, in degrees from 0 to 359.
pub fn angle(tab: BrowserTab, selector: Str) -> Int {
  number = style(tab, selector).replace("rotate:", "").replace("deg", "").replace(";", "")
  degrees = number.trim().to_float() else panic("the part has no rotation")
  degrees.round().to_int_clamped().floor_mod(360)
}

pub fn notch_angles(tab: BrowserTab) -> List<Int> {
  List.filled_by(tab.count(css(".wheel")), index => angle(tab, ".wheel.tint-{index + 1} .body"))
}

pub fn pin_angles(tab: BrowserTab) -> List<Int> {
  List.filled_by(tab.count(css(".wheel")), index => angle(tab, ".wheel.tint-{index + 1} .pin"))
}

pub fn is_bar_down(tab: BrowserTab) -> Bool { tab.count(css(".bar.down")) == 1 }

// The changes of direction, par and the notches that are set.
pub fn score(tab: BrowserTab) -> List<Text> { tab.texts(css(".score dd")) }

pub fn logged_turns(tab: BrowserTab) -> List<Text> {
  List.filled_by(tab.count(css(".turn-log li")), index => {
    tab.attribute(css(".turn-log li:nth-child({index + 1})"), "aria-label") else ""
  })
}

// The log, where clockwise is positive.
pub fn log(tab: BrowserTab) -> List<Int> {
  logged_turns(tab).map(turn => {
    (count, _) = turn.cut(' ')
    (count.to_int() else panic("it isn't a number"))
      * (if turn.ends_with(" clockwise") { 1 } else { -1 })
  })
}

pub fn stars(tab: BrowserTab) -> Int { tab.count(css(".victory .earned")) }

pub fn play(tab: BrowserTab, turns: [Int]) {
  for clicks in turns {
    for _ in 0..clicks.abs() {
      tab.press(if clicks > 0 { "right" } else { "left" })
    }
  }
}

pub fn open_planning(safe: Str) -> BrowserTab {
  tab = open_tab("/?safe={safe}")
  tab.click("Planning")
  tab
}

// Types in a line for each turn, after the selected one.
pub fn write(tab: BrowserTab, turns: [Int]) {
  for clicks in turns {
    direction = css(".notebook form .direction")
    if tab.name_of(direction).ends_with(" clockwise") != (clicks > 0) { tab.click(direction) }
    tab.type("Clicks of new line", "{clicks.abs()}")
    tab.click(css(".notebook .add"))
  }
}

// Brings the forecast into sight, and points the mouse at a turn in its top row.
pub fn point_at_turn(tab: BrowserTab, clicks: Int) {
  tab.hover(css(".plot"))
  mouse_in(tab).slide(spot_on_forecast(tab, clicks))
}

pub fn pick(tab: BrowserTab, clicks: Int) {
  point_at_turn(tab, clicks)
  tab.pointer_down()
  tab.pointer_up()
}

// The plan's lines, as their controls show them.
pub fn planned_turns(tab: BrowserTab) -> List<Int> {
  List.filled_by(tab.count(css(".lines li")), index => {
    clicks = tab.value("Clicks of line {index + 1}").to_int() else panic("it isn't a number")
    direction = tab.name_of(css(".lines li:nth-child({index + 1}) .direction"))
    if direction.ends_with(" clockwise") { clicks } else { -clicks }
  })
}

pub fn plan_readings(tab: BrowserTab) -> List<Text> {
  List.filled_by(tab.count(css(".lines li")), index => {
    tab.texts(css(".lines li:nth-child({index + 1}) .reading > *")).join(", ")
  })
}

pub fn selected_line(tab: BrowserTab) -> List<Text> {
  tab.texts(css(".line-number[aria-pressed=true]"))
}

// Each toast's words, without its button.
pub fn refusals(tab: BrowserTab) -> List<Text> {
  tab.texts(css(".toast")).map(text => text.replace(" ×", ""))
}
