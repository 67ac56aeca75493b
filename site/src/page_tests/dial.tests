// Dragging the dial.
import test_tabs { open_tab }
import ../testing/screen { is_bar_down, notch_angles }
import ../testing/steps { sweep }

with test_tabs

test "the dial follows a drag, and only while it's held" {
  tab = open_tab("/")
  sweep(tab, [-60.0, 0.0])
  tab.pointer_down()
  sweep(tab, [25.0, 50.0])
  tab.pointer_up()
  sweep(tab, [120.0])
  expect notch_angles(tab) == [150, 150, 180]
}

test "a fast drag past the opening click still drops the bar there" {
  tab = open_tab("/")
  sweep(tab, [0.0])
  tab.pointer_down()
  sweep(tab, [100.0, 220.0])
  tab.pointer_up()
  expect is_bar_down(tab) and notch_angles(tab) == [0, 0, 0]
}
