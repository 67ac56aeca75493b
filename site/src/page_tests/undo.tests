// Undo click, Undo turn and Start over.
import test_tabs { open_tab }
import ../testing/screen { log, notch_angles, pin_angles, score }
import ../testing/steps { play, turn }

with test_tabs

test "a click, a turn or the whole attempt can be taken back" {
  tab = open_tab("/")
  expect ["Undo click", "Undo turn", "Start over"].all(tool => tab.is_disabled(tool))
  turn(tab, 6)
  tab.click("Undo click")
  expect log(tab) == [5] and notch_angles(tab) == [210, 210, 210]
  turn(tab, -5)
  tab.click("Undo turn")
  expect score(tab)[0] == "0" and notch_angles(tab) == [210, 210, 210]
  tab.click("Start over")
  expect log(tab).is_empty() and notch_angles(tab) == [60, 120, 180]
}

test "Undo click rewinds the Orrery, and doesn't turn its dial back" {
  eight = open_tab("/?safe=orrery")
  turn(eight, 8)
  expected = (notch_angles(eight), pin_angles(eight))
  tab = open_tab("/?safe=orrery")
  turn(tab, 9)
  tab.click("Undo click")
  expect log(tab) == [8] and score(tab)[0] == "0"
  expect (notch_angles(tab), pin_angles(tab)) == expected
}

test "an open safe's wheels can't be turned or undone" {
  tab = open_tab("/")
  play(tab, [12, -1])
  tab.press("z")
  tab.press("backspace")
  expect log(tab) == [10] and notch_angles(tab) == [0, 0, 0]
}
