// Steps and readings that the page tests share.
import test_tabs { BrowserTab, css }

pub fn turn(tab: BrowserTab, clicks: Int) {
  button = if clicks > 0 { "One click clockwise" } else { "One click counterclockwise" }
  for _ in 0..clicks.abs() { tab.click(button) }
}

pub fn style(tab: BrowserTab, selector: Str) -> Text {
  tab.attribute(css(selector), "style") else ""
}

// The angle at which a part is drawn, in degrees from 0 to 359.
pub fn angle(tab: BrowserTab, selector: Str) -> Int {
  number = style(tab, selector).replace("rotate:", "").replace("deg", "").replace(";", "")
  degrees = number.trim().to_float() else panic("the part has no rotation")
  degrees.round().to_int_clamped().floor_mod(360)
}

pub fn notch_angles(tab: BrowserTab) -> List<Int> {
  List.filled_by(tab.count(css(".wheel")), index => angle(tab, ".wheel.tint-{index + 1} .body"))
}

pub fn is_bar_down(tab: BrowserTab) -> Bool { tab.count(css(".bar.down")) == 1 }

// The changes of direction, par and the notches that are set.
pub fn score(tab: BrowserTab) -> List<Text> { tab.texts(css(".score dd")) }

pub fn logged_turns(tab: BrowserTab) -> List<Text> {
  List.filled_by(tab.count(css(".turn-log li")), index => {
    tab.attribute(css(".turn-log li:nth-child({index + 1})"), "aria-label") else ""
  })
}

pub fn play(tab: BrowserTab, turns: [Int]) {
  for clicks in turns {
    for _ in 0..clicks.abs() {
      tab.press(if clicks > 0 { "right" } else { "left" })
    }
  }
}
