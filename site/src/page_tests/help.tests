// The instructions.
import test_tabs { css, open_tab, role }

with test_tabs

test "the help opens, explains slips and planning, lists the keys and closes" {
  tab = open_tab("/")
  tab.click("How to play")
  expect tab.count(css("dialog kbd.shortcut")) == 6
  expect tab.has_text(role(:dialog), "A slip is forgiven.")
  expect tab.has_text(role(:dialog), "A plan holds 20 lines of 1 to 99 clicks")
  tab.click("Close")
  expect tab.count(role(:dialog)) == 0
}
