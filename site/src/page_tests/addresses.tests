// Which safe an address shows, and where Back leads.
import test_tabs { BrowserTab, css, open_tab, role }
import ../testing/screen { is_bar_down, log, score, stars }
import ../testing/steps { play }
import ../words
import ../workshop

with test_tabs

test "the address chooses the safe" {
  tab = open_tab("/?safe=herbarium")
  expect tab.texts(css("h2")) == ["The Herbarium"] and score(tab) == ["0", "3", "0 of 5"]
  expect tab.title() == "The Herbarium · The Glass Clockwork Safe"
  tab.visit("/?safe=6042")
  expect tab.texts(css("h2")) == ["Safe No. 6042"] and tab.count(css(".wheel")) == 6
  expect tab.count(role(:alert)) == 0
}

// The page makes its safes in JavaScript, and this test makes them in native code, which is pinned.
test "a number in the address gives the published safe" {
  tab = open_tab("/")
  for serial in [3000, 4567, 5123, 6042, 7999] {
    tab.visit("/?safe={serial}")
    wheels = workshop.make(serial).train.wheels
    expect List.filled_by(wheels.size, at => tab.name_of(css(".wheel.tint-{at + 1}")))
      == List.filled_by(
        wheels.size,
        at => "Wheel {words.letter(at)}: its notch is {words.notch(wheels[at])}",
      )
  }
}

test "an address with no safe says so, and offers another" {
  tab = open_tab("/?safe=9999")
  expect tab.texts(css("h2")) == ["The Music Box"]
  expect tab.texts(role(:alert)) == ["There’s no safe at that address, so here’s another."]
}

test "the page comes back to the first safe that hasn't been opened" {
  tab = open_tab("/")
  play(tab, [10])
  expect tab.texts(css("h2")) == ["The Music Box"]
  tab.reload()
  expect tab.texts(css("h2")) == ["The Tea Caddy"]
}

test "Back leads to the safe before, locked again" {
  tab = open_tab("/?safe=music_box")
  play(tab, [10])
  tab.click("Next safe")
  play(tab, [2])
  tab.back()
  expect tab.texts(css("h2")) == ["The Music Box"] and log(tab).is_empty()
}

fn expect_locked(tab: BrowserTab, title: Str) {
  expect tab.texts(css("h2")) == [title] and log(tab).is_empty() and not is_bar_down(tab)
}

type Exit = next_safe | cabinet | workshop

// An address that names no safe shows the first unopened one, and opening it changes which that is.
test "Back leads to the safe before, even if its address named none" {
  set_time_limit(2m)
  tab = open_tab(each("/", "/?safe=9999"))
  play(tab, [10])
  match each(Exit.next_safe, :cabinet, :workshop) {
    :next_safe => tab.click("Next safe")
    :cabinet => {
      tab.click("Cabinet")
      tab.click(css("dialog a[href$=orrery]"))
    }
    :workshop => {
      tab.click("Cabinet")
      tab.click("5 wheels")
    }
  }

  second = tab.texts(css("h2"))[0]
  expect second != "The Music Box"
  tab.back()
  expect_locked(tab, "The Music Box")
  tab.forward()
  expect_locked(tab, second)
}

test "Back finds the first visit's safe after a reload too" {
  tab = open_tab("/")
  play(tab, [10])
  tab.click("Next safe")
  play(tab, [5, -2])
  tab.click("Next safe")
  tab.reload()
  tab.back()
  expect_locked(tab, "The Tea Caddy")
  tab.back()
  expect_locked(tab, "The Music Box")
}

test "the last safe leads round to the first with as many wheels, and Back returns to it" {
  tab = open_tab("/?safe=7999")
  play(tab, [9, -14, 10, -6, 3])
  expect stars(tab) == 3
  tab.click("Next safe")
  expect_locked(tab, "Safe No. 7000")
  tab.back()
  expect_locked(tab, "Safe No. 7999")
}
