// The keyboard's shortcuts.
import test_tabs { css, open_tab }
import ../testing/screen { log, notch_angles }
import ../testing/steps { open_planning, play, press_keys, write }

with test_tabs

test "the keys turn, undo and start over, and a held arrow keeps turning" {
  tab = open_tab("/")
  tab.key_down("right")
  for _ in 0..3 { tab.key_repeat("right") }
  tab.key_up("right")
  tab.press("backspace")
  tab.press("left")
  tab.press("left")
  expect log(tab) == [3, -2]
  tab.press("z")
  expect log(tab) == [3]
  tab.press("r")
  expect log(tab).is_empty()
}

test "the keys still work after a button has disabled itself under the focus" {
  tab = open_tab("/")
  tab.press("right")
  tab.click("Start over")
  tab.press("left")
  expect notch_angles(tab) == [30, 120, 180]
}

test "no key in a field is a shortcut" {
  tab = open_planning("orrery")
  play(tab, [2])
  write(tab, [11])
  tab.focus(each("Clicks of new line", "Clicks of line 1"))
  press_keys(tab, "left right right backspace z r h")
  expect log(tab) == [2] and tab.count(css(".hint")) == 0
}
