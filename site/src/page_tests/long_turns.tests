// A turn that's picked on the forecast is made click by click.
import test_tabs { open_tab, wait }
import ../testing/screen { is_bar_down, log, log_at_rest, notch_angles }
import ../testing/steps { pick, turn }

with test_tabs

test "a long turn ends just where its single clicks do" {
  tab = open_tab("/")
  pick(tab, -13)
  expect log_at_rest(tab) == [-13] and notch_angles(tab) == [30, 120, 240]
  tab.click("Start over")
  turn(tab, -13)
  expect notch_angles(tab) == [30, 120, 240]
}

test "a long turn stops when the bar drops" {
  tab = open_tab("/")
  pick(tab, 17)
  wait(2s)
  expect is_bar_down(tab) and log(tab) == [10]
}
