import test_tabs { BoundingBox, BrowserTab, css, open_blank_tab, open_tab, role, wait }
import ./testing/samples { vault_solution }
import ./testing/screen { is_bar_down, notch_angles, score }
import ./testing/steps { open_planning, play, write }
import ./words
import ./workshop

with test_tabs

test "the address chooses the safe" {
  tab = open_tab("/?safe=herbarium")
  expect tab.texts(css("h2")) == ["The Herbarium"] and score(tab) == ["0", "3", "0 of 5"]
  expect tab.title() == "The Herbarium · The Glass Clockwork Safe"
  tab.visit("/?safe=6042")
  expect tab.texts(css("h2")) == ["Safe No. 6042"] and tab.count(css(".wheel")) == 6
  expect tab.count(role(:alert)) == 0
}

// The page makes its safes in JavaScript, and this test makes them in native code, which is pinned.
test "a number in the address gives the published safe" {
  tab = open_tab("/")
  for serial in [3000, 4567, 5123, 6042, 7999] {
    tab.visit("/?safe={serial}")
    wheels = workshop.make(serial).train.wheels
    expect List.filled_by(wheels.size, at => tab.name_of(css(".wheel.tint-{at + 1}")))
      == List.filled_by(
        wheels.size,
        at => "Wheel {words.letter(at)}: its notch is {words.notch(wheels[at])}",
      )
  }
}

test "an address with no safe says so, and offers another" {
  tab = open_tab("/?safe=9999")
  expect tab.texts(css("h2")) == ["The Music Box"]
  expect tab.texts(role(:alert)) == ["There’s no safe at that address, so here’s another."]
}

test "the sound stays off after a reload" {
  tab = open_tab("/")
  expect tab.attribute("Sound", "aria-pressed") == "true"
  tab.click("Sound")
  tab.reload()
  expect tab.attribute("Sound", "aria-pressed") == "false"
}

// A test can't listen, so these two rely on the claims in sound.stet, which are checked as they
// run.
test "no note is played while the sound is off" {
  tab = open_tab("/")
  play(tab, [3])
  tab.click("Sound")
  play(tab, [7])
  expect is_bar_down(tab)
}

test "turning the sound off, here or in another tab, leaves none of the fanfare to come" {
  tab = open_tab("/")
  play(tab, [10])
  if each(true, false) { tab.click("Sound") } else { tab.store(:local, "sound", "false") }
  expect tab.attribute("Sound", "aria-pressed") == "false"
}

test "the help opens, explains slips and planning, lists the keys and closes" {
  tab = open_tab("/")
  tab.click("How to play")
  expect tab.count(css("dialog kbd.shortcut")) == 6
  expect tab.has_text(role(:dialog), "A slip is forgiven.")
  expect tab.has_text(role(:dialog), "A plan holds 20 lines of 1 to 99 clicks")
  tab.click("Close")
  expect tab.count(role(:dialog)) == 0
}

test "the largest safe fits a small phone" {
  tab = open_tab("/?safe=queens_vault")
  tab.resize(320, 640)
  tab.click("Hint")
  expect not tab.overflows_horizontally(css("html"))
}

fn holds(outer: BoundingBox, inner: BoundingBox) -> Bool {
  outer.x <= inner.x
    and inner.x + inner.width <= outer.x + outer.width
    and outer.y <= inner.y
    and inner.y + inner.height <= outer.y + outer.height
}

fn expect_in_sight_together(tab: BrowserTab, width: F64, height: F64, parts: [Str]) {
  boxes = parts.map(part => tab.bounding_box(css(part)))
  for index, box in boxes {
    expect holds(BoundingBox { x: 0.0, y: 0.0, width, height }, box)
    expect not boxes[..index].any(other => other.overlaps(box))
  }
}

test "at 1280 by 800, the largest safe, its forecast and a six-line plan are in sight together" {
  tab = open_blank_tab()
  if each(false, true) { tab.add_touch_screen() }
  tab.visit("/?safe=queens_vault")
  tab.click("Planning")
  write(tab, vault_solution)
  expect_in_sight_together(tab, 1280.0, 800.0, [".case", ".planner", ".notebook", ".switch"])
  list = tab.bounding_box(css(".lines"))
  expect tab.bounding_boxes(css(".lines li")).count(line => holds(list, line)) == 6
}

test "on a phone either way up, nothing scrolls sideways while planning" {
  set_time_limit(2m)
  tab = open_planning("queens_vault")
  write(tab, vault_solution + [99, -99, 1, 1])
  for (width, height) in [(320, 640), (390, 844), (568, 320), (667, 375), (844, 390)] {
    tab.resize(width, height)
    parts = ["html", ".lines", ".controls", ".ways", ".score", ".tools"]
    expect (width, parts.filter(part => tab.overflows_horizontally(css(part)))) == (width, [])
  }
}

test "on an upright phone, the safe and its forecast are in sight together, with the plan below" {
  set_time_limit(2m)
  (width, height) = each((390, 844), (390, 664), (320, 568))
  tab = open_planning(each("queens_vault", "tea_caddy"))
  tab.resize(width, height)
  forecast = tab.bounding_box(css(".planner"))
  tab.scroll_by(css(".lesson"), 0.0, (forecast.y + forecast.height - F64(height)).ceil())
  expect_in_sight_together(tab, F64(width), F64(height), [".case", ".planner"])
  tops = [".case", ".planner", ".notebook", ".tools"].map(part => tab.bounding_box(css(part)).y)
  expect tops == tops.sorted() and not tab.overflows_horizontally(css("html"))
}

test "on an upright phone, the safe hides neither the focus nor the stars" {
  set_time_limit(2m)
  tab = open_planning("tea_caddy")
  tab.resize(320, 568)
  write(tab, [5, -2])
  tab.focus("Run plan")
  tab.scroll_by(css(".case"), 0.0, 2000.0)
  tab.press("shift+tab")
  expect_in_sight_together(tab, 320.0, 568.0, [".case", ".notebook :focus"])
  tab.click("Run plan")
  wait(3s)
  expect_in_sight_together(tab, 320.0, 568.0, [".case", ".award", ".victory .row"])
}

test "on an upright phone, a safe that hasn't been scrolled to the top holds still as it opens" {
  tab = open_planning("tea_caddy")
  tab.resize(390, 844)
  write(tab, [5, -2])
  tab.scroll_by(css(".case"), 0.0, -2000.0)
  tab.scroll_by(css(".case"), 0.0, 180.0)
  locked = tab.bounding_box(css(".case"))
  tab.click("Run plan")
  wait(1s)
  expect is_bar_down(tab) and locked.y > 0.0 and tab.bounding_box(css(".case")) == locked
}

// The stars' panel is taller than a small forecast, and its buttons will come where the plan's are.
test "on an upright phone, a double click on Run plan that opens the safe leaves it open" {
  tab = open_planning("tea_caddy")
  tab.resize(320, 568)
  play(tab, [5, -1])
  write(tab, [-1])
  tab.hover("Run plan")
  tab.point_at("Run plan", 80.0, 10.0)
  spot = tab.bounding_box("Run plan")
  for _ in 0..2 {
    tab.pointer_down()
    tab.pointer_up()
    wait(100ms)
  }

  expect is_bar_down(tab) and tab.bounding_box("Run plan") == spot
}

test "on a phone on its side, the whole safe fits with the forecast beside it" {
  set_time_limit(2m)
  tab = open_tab("/?safe={each("music_box", "queens_vault", "7123")}")
  tab.resize(844, 390)
  if each(false, true) { tab.click("Planning") }
  expect_in_sight_together(tab, 844.0, 390.0, [".case", ".planner", ".score", ".switch"])
  (safe, forecast) = (tab.bounding_box(css(".case")), tab.bounding_box(css(".planner")))
  expect safe.x + safe.width <= forecast.x and safe.height >= 300.0
}

test "in any window, a run can be watched, and the safe holds still as it opens" {
  set_time_limit(2m)
  (width, height) = each((320, 568), (390, 664), (844, 390), (1280, 800))
  tab = open_planning("tea_caddy")
  tab.resize(width, height)
  write(tab, [5, -2])
  tab.scroll_by(css(".controls"), 0.0, tab.bounding_box(css(".case")).y - 4.0)
  tab.click("Run plan")
  expect_in_sight_together(tab, F64(width), F64(height), [".case", ".actions"])
  locked = tab.bounding_box(css(".case"))
  always(() => tab.bounding_box(css(".case")) == locked, () => wait(1700ms))
  expect is_bar_down(tab)
}

test "the keys still work after a button has disabled itself under the focus" {
  tab = open_tab("/")
  tab.press("right")
  tab.click("Start over")
  tab.press("left")
  expect notch_angles(tab) == [30, 120, 180]
}

test "random fumbling never breaks the page, or drops the bar early" {
  set_time_limit(5m)
  tab = open_tab("/?safe=tea_caddy")
  always(
    () => is_bar_down(tab) == (tab.count(css(".wheel.aligned")) == tab.count(css(".wheel"))),
    () => tab.run_random_steps(120),
  )
}

test "random fumbling with a plan never breaks the page, or drops the bar early" {
  set_time_limit(5m)
  tab = open_planning("tea_caddy")
  write(tab, [5, -9, 4])
  always(
    () => is_bar_down(tab) == (tab.count(css(".wheel.aligned")) == tab.count(css(".wheel"))),
    () => tab.run_random_steps(120),
  )
}
