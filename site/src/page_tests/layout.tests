// What's in sight, and where, on a desktop and on a phone either way up.
import test_tabs { BoundingBox, css, open_blank_tab, open_tab, wait }
import ../testing/samples { vault_solution }
import ../testing/screen { expect_in_sight_together, holds }
import ../testing/steps { open_planning, write }

with test_tabs

test "the largest safe fits a small phone" {
  tab = open_tab("/?safe=queens_vault")
  tab.resize(320, 640)
  tab.click("Hint")
  expect not tab.overflows_horizontally(css("html"))
}

test "at 1280 by 800, the largest safe, its forecast and a six-line plan are in sight together" {
  tab = open_blank_tab()
  if each(false, true) { tab.add_touch_screen() }
  tab.visit("/?safe=queens_vault")
  tab.click("Planning")
  write(tab, vault_solution)
  expect_in_sight_together(tab, 1280.0, 800.0, [
    ".case", ".forecast-panel", ".plan-panel", ".switch",
  ])
  list = tab.bounding_box(css(".lines"))
  expect tab.bounding_boxes(css(".lines li")).count(line => holds(list, line)) == 6
}

test "on a phone either way up, nothing scrolls sideways while planning" {
  set_time_limit(2m)
  tab = open_planning("queens_vault")
  write(tab, vault_solution + [99, -99, 1, 1])
  for (width, height) in [(320, 640), (390, 844), (568, 320), (667, 375), (844, 390)] {
    tab.resize(width, height)
    parts = ["html", ".lines", ".controls", ".ways", ".score", ".tools"]
    expect (width, parts.filter(part => tab.overflows_horizontally(css(part)))) == (width, [])
  }
}

test "on an upright phone, the safe and its forecast are in sight together, with the plan below" {
  set_time_limit(2m)
  (width, height) = each((390, 844), (390, 664), (320, 568))
  tab = open_planning(each("queens_vault", "tea_caddy"))
  tab.resize(width, height)
  forecast = tab.bounding_box(css(".forecast-panel"))
  tab.scroll_by(css(".lesson"), 0.0, (forecast.y + forecast.height - F64(height)).ceil())
  expect_in_sight_together(tab, F64(width), F64(height), [".case", ".forecast-panel"])
  tops =
    [".case", ".forecast-panel", ".plan-panel", ".tools"].map(part => tab.bounding_box(css(part)).y)
  expect tops == tops.sorted() and not tab.overflows_horizontally(css("html"))
}

test "on an upright phone, the safe hides neither the focus nor the stars" {
  set_time_limit(2m)
  tab = open_planning("tea_caddy")
  tab.resize(320, 568)
  write(tab, [5, -2])
  tab.focus("Run plan")
  tab.scroll_by(css(".case"), 0.0, 2000.0)
  tab.press("shift+tab")
  expect_in_sight_together(tab, 320.0, 568.0, [".case", ".plan-panel :focus"])
  tab.click("Run plan")
  wait(3s)
  expect_in_sight_together(tab, 320.0, 568.0, [".case", ".award", ".victory .row"])
}

test "on a phone on its side, the whole safe fits with the forecast beside it" {
  set_time_limit(2m)
  tab = open_tab("/?safe={each("music_box", "queens_vault", "7123")}")
  tab.resize(844, 390)
  if each(false, true) { tab.click("Planning") }
  expect_in_sight_together(tab, 844.0, 390.0, [".case", ".forecast-panel", ".score", ".switch"])
  (safe, forecast) = (tab.bounding_box(css(".case")), tab.bounding_box(css(".forecast-panel")))
  expect safe.x + safe.width <= forecast.x and safe.height >= 300.0
}

fn is_below(box: BoundingBox, other: BoundingBox) -> Bool { box.y >= other.y + other.height }
fn is_right_of(box: BoundingBox, other: BoundingBox) -> Bool { box.x >= other.x + other.width }

// Where the safe, the forecast and the plan are in a window of this size.
fn panels_in(width: Int, height: Int) -> (BoundingBox, BoundingBox, BoundingBox) {
  tab = open_planning("queens_vault")
  tab.resize(width, height)
  boxes = [".case", ".forecast-panel", ".plan-panel"].map(part => tab.bounding_box(css(part)))
  (boxes[0], boxes[1], boxes[2])
}

test "an upright phone's layout ends at 544 pixels wide" {
  (_, narrow_forecast, narrow_plan) = panels_in(543, 900)
  expect is_below(narrow_plan, narrow_forecast)
  (_, wide_forecast, wide_plan) = panels_in(544, 900)
  expect is_below(wide_forecast, wide_plan)
}

test "the layout of a phone on its side ends at 512 pixels high" {
  (low_safe, low_forecast, low_plan) = panels_in(900, 511)
  expect is_below(low_plan, low_forecast) and is_right_of(low_plan, low_safe)
  (tall_safe, tall_forecast, tall_plan) = panels_in(900, 512)
  expect is_below(tall_plan, tall_safe) and is_right_of(tall_forecast, tall_safe)
}
