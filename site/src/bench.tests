import test_tabs { css, open_tab }
import ./testing/screen { log, notch_angles, pin_angles, score }
import ./testing/steps { turn }

with test_tabs

test "the score counts changes of direction, and not clicks or turns" {
  tab = open_tab("/")
  expect score(tab) == ["0", "0", "0 of 3"]
  turn(tab, 4)
  expect score(tab) == ["0", "0", "0 of 3"] and tab.count(css(".over-par")) == 0
  turn(tab, -7)
  turn(tab, 1)
  expect score(tab) == ["2", "0", "1 of 3"] and tab.count(css(".over-par")) == 1
  expect log(tab) == [4, -7, 1]
}

test "a click, a turn or the whole attempt can be taken back" {
  tab = open_tab("/")
  expect ["Undo click", "Undo turn", "Start over"].all(tool => tab.is_disabled(tool))
  turn(tab, 6)
  tab.click("Undo click")
  expect log(tab) == [5] and notch_angles(tab) == [210, 210, 210]
  turn(tab, -5)
  tab.click("Undo turn")
  expect score(tab)[0] == "0" and notch_angles(tab) == [210, 210, 210]
  tab.click("Start over")
  expect log(tab).is_empty() and notch_angles(tab) == [60, 120, 180]
}

test "Undo click rewinds the Orrery, and doesn't turn its dial back" {
  eight = open_tab("/?safe=orrery")
  turn(eight, 8)
  expected = (notch_angles(eight), pin_angles(eight))
  tab = open_tab("/?safe=orrery")
  turn(tab, 9)
  tab.click("Undo click")
  expect log(tab) == [8] and score(tab)[0] == "0"
  expect (notch_angles(tab), pin_angles(tab)) == expected
}

test "the keys do the same, and a held arrow keeps turning" {
  tab = open_tab("/")
  tab.key_down("right")
  for _ in 0..3 { tab.key_repeat("right") }
  tab.key_up("right")
  tab.press("backspace")
  tab.press("left")
  tab.press("left")
  expect log(tab) == [3, -2]
  tab.press("z")
  expect log(tab) == [3]
  tab.press("r")
  expect log(tab).is_empty()
}
