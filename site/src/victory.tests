import test_tabs { css, open_tab, wait }
import ./testing/screen { is_bar_down }
import ./testing/steps { play, turn }

with test_tabs

test "on a phone, the bar is still in sight when it drops" {
  tab = open_tab("/?safe=tea_caddy")
  tab.resize(390, 664)
  turn(tab, 5)
  turn(tab, -2)
  wait(500ms)
  expect is_bar_down(tab) and tab.bounding_box(css(".beam")).y >= 0.0
}

// The door has finished swinging 1.4 seconds after the last click.
test "in any window, the safe holds still while it opens, and then the way on is shown" {
  set_time_limit(2m)
  (width, height) = each((320, 568), (390, 664), (768, 900), (844, 390), (900, 400), (1280, 800))
  tab = open_tab("/?safe=tea_caddy")
  tab.resize(width, height)
  play(tab, [5, -1])
  locked = tab.bounding_box(css(".case"))
  always(
    () => tab.bounding_box(css(".case")) == locked,
    () => {
      play(tab, [-1])
      wait(1400ms)
    },
  )

  expect tab.is_focused(css(".victory"))
  wait(1s)
  next = tab.bounding_box("Next safe")
  expect 0.0 <= next.y and next.y + next.height <= F64(height)
}
