import test_tabs { css, open_tab, role }
import ./browsing { score }

with test_tabs

test "the address chooses the safe" {
  tab = open_tab("/?safe=herbarium")
  expect tab.texts(css("h2")) == ["The Herbarium"] and score(tab) == ["0", "3", "0 of 5"]
  expect tab.title() == "The Herbarium · The Glass Clockwork Safe"
  tab.visit("/?safe=6042")
  expect tab.texts(css("h2")) == ["Safe No. 6042"] and tab.count(css(".wheel")) == 6
  expect tab.count(role(:alert)) == 0
}

test "an address with no safe says so, and offers another" {
  tab = open_tab("/?safe=9999")
  expect tab.texts(css("h2")) == ["The Music Box"]
  expect tab.texts(role(:alert)) == ["There’s no safe at that address, so here’s another."]
}

test "the sound stays off after a reload" {
  tab = open_tab("/")
  expect tab.attribute("Sound", "aria-pressed") == "true"
  tab.click("Sound")
  tab.reload()
  expect tab.attribute("Sound", "aria-pressed") == "false"
}

test "the help opens, lists the keys and closes" {
  tab = open_tab("/")
  tab.click("How to play")
  expect tab.count(css("dialog kbd.shortcut")) == 6
  tab.click("Close")
  expect tab.count(role(:dialog)) == 0
}
