// What the page shows, read back for the page tests.
import test_tabs { BoundingBox, BrowserTab, css, wait }

pub fn style(tab: BrowserTab, selector: Str) -> Text {
  tab.attribute(css(selector), "style") else ""
}

// The angle at which a part is drawn, in degrees from 0 to 359.
pub fn angle(tab: BrowserTab, selector: Str) -> Int {
  number = style(tab, selector).replace("rotate:", "").replace("deg", "").replace(";", "")
  degrees = number.trim().to_float() else panic("the part has no rotation")
  degrees.round().to_int_clamped().floor_mod(360)
}

pub fn notch_angles(tab: BrowserTab) -> List<Int> {
  List.filled_by(tab.count(css(".wheel")), index => angle(tab, ".wheel.tint-{index + 1} .body"))
}

pub fn pin_angles(tab: BrowserTab) -> List<Int> {
  List.filled_by(tab.count(css(".wheel")), index => angle(tab, ".wheel.tint-{index + 1} .pin"))
}

pub fn is_bar_down(tab: BrowserTab) -> Bool { tab.count(css(".bar.down")) == 1 }

// The changes of direction, par and the notches that are set.
pub fn score(tab: BrowserTab) -> List<Text> { tab.texts(css(".score dd")) }

// The log, where clockwise is positive. Each entry's number and its label have to agree.
pub fn log(tab: BrowserTab) -> List<Int> {
  var turns = List<Int>()
  for index, shown in tab.texts(css(".turn-log li")) {
    count = shown.to_int() else panic("it isn't a number")
    clicks = if count == 1 { "1 click" } else { "{count} clicks" }
    label = tab.attribute(css(".turn-log li:nth-child({index + 1})"), "aria-label")
    expect label == "{clicks} clockwise" or label == "{clicks} counterclockwise"
    turns.push(if label == "{clicks} clockwise" { count } else { -count })
  }

  turns
}

// The log, once any long turn or run of up to 30 clicks has ended.
pub fn log_at_rest(tab: BrowserTab) -> List<Int> {
  wait(2s)
  log(tab)
}

pub fn stars(tab: BrowserTab) -> Int { tab.count(css(".victory .earned")) }

// The plan's lines, as their controls show them.
pub fn planned_turns(tab: BrowserTab) -> List<Int> {
  List.filled_by(tab.count(css(".lines li")), index => {
    clicks = tab.value("Clicks of line {index + 1}").to_int() else panic("it isn't a number")
    direction = tab.name_of(css(".lines li:nth-child({index + 1}) .direction"))
    if direction.ends_with(" clockwise") { clicks } else { -clicks }
  })
}

pub fn plan_readings(tab: BrowserTab) -> List<Text> {
  List.filled_by(tab.count(css(".lines li")), index => {
    tab.texts(css(".lines li:nth-child({index + 1}) .reading > *")).join(", ")
  })
}

pub fn selected_line(tab: BrowserTab) -> List<Text> {
  tab.texts(css(".line-number[aria-pressed=true]"))
}

// Each toast's words, without its button.
pub fn refusals(tab: BrowserTab) -> List<Text> {
  tab.texts(css(".toast")).map(text => text.replace(" ×", ""))
}

pub fn caption(tab: BrowserTab) -> Text { tab.texts(css(".caption"))[0] }

pub fn forecast_title(tab: BrowserTab) -> Text { tab.texts(css(".forecast-panel h3"))[0] }

// The angle of each ghost notch, in degrees from 0 to 359.
pub fn ghost_angles(tab: BrowserTab) -> List<Int> {
  List.filled_by(tab.count(css(".ghost-notch")), index => {
    transform = tab.attribute(css(".ghost-notch.tint-{index + 1}"), "transform") else ""
    degrees = (transform.cut_text("rotate(").1 else "").replace(")", "").to_float()
      else panic("the ghost has no rotation")
    degrees.round().to_int_clamped().floor_mod(360)
  })
}

pub fn holds(outer: BoundingBox, inner: BoundingBox) -> Bool {
  outer.x <= inner.x
    and inner.x + inner.width <= outer.x + outer.width
    and outer.y <= inner.y
    and inner.y + inner.height <= outer.y + outer.height
}

// Each of these parts is wholly in a window of this size, and none covers another.
pub fn expect_in_sight_together(tab: BrowserTab, width: F64, height: F64, parts: [Str]) {
  boxes = parts.map(part => tab.bounding_box(css(part)))
  for index, box in boxes {
    expect holds(BoundingBox { x: 0.0, y: 0.0, width, height }, box)
    expect not boxes[..index].any(other => other.overlaps(box))
  }
}
