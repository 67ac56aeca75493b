// What a hint says, when it goes, and what it costs.
import test_tabs { css, open_tab }
import ../testing/screen { stars }
import ../testing/steps { play }

with test_tabs

test "a hint counts down as it's followed, and costs the third star" {
  tab = open_tab("/?safe=orrery")
  tab.click("Hint")
  expect tab.texts(css(".hint")) == ["Turn 23 clicks clockwise. Par is still within reach."]
  play(tab, [20])
  expect tab.texts(css(".hint")) == ["Turn 3 clicks clockwise. Par is still within reach."]
  expect tab.attribute(css(".hinted"), "x1") == "{50.0 + 50.0 * 3.0 / 30.0}%"
  play(tab, [3])
  expect tab.count(css(".hint")) == 0 and tab.count(css(".hinted")) == 0
  play(tab, [-2])
  expect stars(tab) == 2
  expect tab.is_visible(
    "1 change of direction, which is par. Do it without a hint for the third star."
  )
  tab.click("Play again")
  play(tab, [23, -2])
  expect stars(tab) == 3
}

test "a hint says when par is out of reach, and goes when it's out of date" {
  tab = open_tab("/")
  play(tab, [2, -2])
  tab.press("h")
  expect tab.texts(css(".hint")) == [
    "Turn 10 clicks clockwise. From here it takes 2 changes in all, so undo or start over for par.",
  ]
  tab.click("Undo click")
  expect tab.count(css(".hint")) == 0
  tab.press("h")
  tab.click("Undo turn")
  expect tab.count(css(".hint")) == 0
  tab.press("h")
  play(tab, [-1])
  expect tab.count(css(".hint")) == 0
}

test "asking for a hint once the safe is open takes nothing away" {
  tab = open_tab("/")
  play(tab, [10])
  tab.press("h")
  expect stars(tab) == 3
}

test "undoing doesn't win back the third star, and only two are saved" {
  tab = open_tab("/")
  play(tab, [1])
  tab.click("Hint")
  tab.click(each("Undo click", "Undo turn"))
  play(tab, [10])
  expect stars(tab) == 2
  tab.click("Cabinet")
  expect tab.texts(css(".total")) == ["2 of 36 stars"]
}

test "starting over forgets a hint, even before the first turn" {
  tab = open_tab("/")
  tab.click("Hint")
  tab.click("Start over")
  expect tab.count(css(".hint")) == 0
  play(tab, [10])
  expect stars(tab) == 3
}

test "a hint for one safe costs nothing on the next" {
  tab = open_tab("/")
  tab.click("Hint")
  play(tab, [10])
  tab.click("Next safe")
  play(tab, [5, -2])
  expect stars(tab) == 3
}

test "after a slip, a hint includes the click that forgives it, and par is in reach" {
  tab = open_tab("/?safe=orrery")
  play(tab, [9, -1])
  tab.click("Hint")
  expect tab.texts(css(".hint")) == ["Turn 15 clicks clockwise. Par is still within reach."]
  play(tab, [1])
  expect tab.texts(css(".hint")) == ["Turn 14 clicks clockwise. Par is still within reach."]
  play(tab, [14, -1])
  tab.click("Hint")
  expect tab.texts(css(".hint")) == ["Turn 1 click counterclockwise. Par is still within reach."]
}
