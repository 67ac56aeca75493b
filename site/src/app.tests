import test_tabs { css, open_tab, role }
import ./browsing { is_bar_down, notch_angles, play, score }
import ./words
import ./workshop

with test_tabs

test "the address chooses the safe" {
  tab = open_tab("/?safe=herbarium")
  expect tab.texts(css("h2")) == ["The Herbarium"] and score(tab) == ["0", "3", "0 of 5"]
  expect tab.title() == "The Herbarium · The Glass Clockwork Safe"
  tab.visit("/?safe=6042")
  expect tab.texts(css("h2")) == ["Safe No. 6042"] and tab.count(css(".wheel")) == 6
  expect tab.count(role(:alert)) == 0
}

// The page makes its safes in JavaScript, and this test makes them in native code, which is pinned.
test "a number in the address gives the published safe" {
  tab = open_tab("/")
  for serial in [3000, 4567, 5123, 6042, 7999] {
    tab.visit("/?safe={serial}")
    wheels = workshop.make(serial).train.wheels
    expect List.filled_by(wheels.size, at => tab.name_of(css(".wheel.tint-{at + 1}")))
      == List.filled_by(
        wheels.size,
        at => "Wheel {words.letter(at)}: its notch is {words.notch(wheels[at])}",
      )
  }
}

test "an address with no safe says so, and offers another" {
  tab = open_tab("/?safe=9999")
  expect tab.texts(css("h2")) == ["The Music Box"]
  expect tab.texts(role(:alert)) == ["There’s no safe at that address, so here’s another."]
}

test "the sound stays off after a reload" {
  tab = open_tab("/")
  expect tab.attribute("Sound", "aria-pressed") == "true"
  tab.click("Sound")
  tab.reload()
  expect tab.attribute("Sound", "aria-pressed") == "false"
}

// A test can't listen, so these two rely on the claims in sound.stet, which are checked as they
// run.
test "no note is played while the sound is off" {
  tab = open_tab("/")
  play(tab, [3])
  tab.click("Sound")
  play(tab, [7])
  expect is_bar_down(tab)
}

test "turning the sound off, here or in another tab, leaves none of the fanfare to come" {
  tab = open_tab("/")
  play(tab, [10])
  if each(true, false) { tab.click("Sound") } else { tab.store(:local, "sound", "false") }
  expect tab.attribute("Sound", "aria-pressed") == "false"
}

test "the help opens, lists the keys and closes" {
  tab = open_tab("/")
  tab.click("How to play")
  expect tab.count(css("dialog kbd.shortcut")) == 6
  tab.click("Close")
  expect tab.count(role(:dialog)) == 0
}

test "the largest safe fits a small phone" {
  tab = open_tab("/?safe=queens_vault")
  tab.resize(320, 640)
  tab.click("Hint")
  expect not tab.overflows_horizontally(css("html"))
}

test "the keys still work after a button has disabled itself under the focus" {
  tab = open_tab("/")
  tab.press("right")
  tab.click("Start over")
  tab.press("left")
  expect notch_angles(tab) == [30, 120, 180]
}

test "random fumbling never breaks the page, or drops the bar early" {
  set_time_limit(5m)
  tab = open_tab("/?safe=tea_caddy")
  always(
    () => is_bar_down(tab) == (tab.count(css(".wheel.aligned")) == tab.count(css(".wheel"))),
    () => tab.run_random_steps(120),
  )
}
