// The safe holds still as it opens, and then the stars come into sight.
import test_tabs { css, open_tab, wait }
import ../attempt { direction_of }
import ../testing/hand { open_with, spot_in }
import ../testing/samples { all_but_last_click, vault_solution }
import ../testing/screen { expect_in_sight_together, is_bar_down, stars }
import ../testing/steps { open_planning, play, turn, write }

with test_tabs

test "on a phone, the bar is still in sight when it drops" {
  tab = open_tab("/?safe=tea_caddy")
  tab.resize(390, 664)
  turn(tab, 5)
  turn(tab, -2)
  wait(500ms)
  expect is_bar_down(tab) and tab.bounding_box(css(".beam")).y >= 0.0
}

// The door has finished swinging 1.4 seconds after the last click.
test "in any window, the safe holds still while it opens, and then the way on is shown" {
  set_time_limit(2m)
  (width, height) = each((320, 568), (390, 664), (768, 900), (844, 390), (900, 400), (1280, 800))
  tab = open_tab("/?safe=tea_caddy")
  tab.resize(width, height)
  play(tab, [5, -1])
  locked = tab.bounding_box(css(".case"))
  always(
    () => tab.bounding_box(css(".case")) == locked,
    () => {
      play(tab, [-1])
      wait(1400ms)
    },
  )

  expect tab.is_focused(css(".victory"))
  wait(1s)
  next = tab.bounding_box("Next safe")
  expect 0.0 <= next.y and next.y + next.height <= F64(height)
}

test "a scrolled safe holds still as it opens, and then the stars come into sight" {
  set_time_limit(2m)
  (width, height, scrolled) =
    each((390, 844, 175.0), (390, 844, 5000.0), (768, 1024, 5000.0), (1280, 600, 5000.0))
  hand = open_with(:finger, "queens_vault", width: width, height: height)
  tab = hand.tab
  play(tab, all_but_last_click(vault_solution))
  hand.scroll_to(scrolled)
  locked = tab.bounding_box(css(".case"))
  always(
    () => tab.bounding_box(css(".case")) == locked,
    () => {
      hand.tap(spot_in(tab.bounding_box("One click clockwise")))
      wait(1400ms)
    },
  )

  wait(1s)
  award = tab.bounding_box(css(".award"))
  expect stars(tab) == 3 and 0.0 <= award.y and award.y + award.height <= F64(height)
}

test "on an upright phone, a safe that hasn't been scrolled to the top holds still as it opens" {
  tab = open_planning("tea_caddy")
  tab.resize(390, 844)
  write(tab, [5, -2])
  tab.scroll_by(css(".case"), 0.0, -2000.0)
  tab.scroll_by(css(".case"), 0.0, 180.0)
  locked = tab.bounding_box(css(".case"))
  tab.click("Run plan")
  wait(1s)
  expect is_bar_down(tab) and locked.y > 0.0 and tab.bounding_box(css(".case")) == locked
}

test "in any window, a run can be watched, and the safe holds still as it opens" {
  set_time_limit(2m)
  (width, height) = each((320, 568), (390, 664), (844, 390), (1280, 800))
  tab = open_planning("tea_caddy")
  tab.resize(width, height)
  write(tab, [5, -2])
  tab.scroll_by(css(".controls"), 0.0, tab.bounding_box(css(".case")).y - 4.0)
  tab.click("Run plan")
  expect_in_sight_together(tab, F64(width), F64(height), [".case", ".actions"])
  locked = tab.bounding_box(css(".case"))
  always(() => tab.bounding_box(css(".case")) == locked, () => wait(1700ms))
  expect is_bar_down(tab)
}

// The stars need more room than the Tea Caddy's forecast, and mostly less than the Queen's Vault's.
test "on a phone, Run plan and Stop hold still while a run opens the safe" {
  set_time_limit(2m)
  (width, height) = each((390, 844), (844, 390))
  (safe, turns) = each(("tea_caddy", [5, -2][..]), ("queens_vault", vault_solution[..]))
  hand = open_with(:finger, safe, width: width, height: height)
  tab = hand.tab
  tab.click("Planning")
  play(tab, all_but_last_click(turns))
  write(tab, [direction_of(turns[turns.size - 1]).step])
  hand.scroll_to(250.0)
  buttons = tab.bounding_boxes(css(".actions button"))
  always(
    () => tab.bounding_boxes(css(".actions button")) == buttons,
    () => {
      hand.tap(spot_in(buttons[0]))
      wait(700ms)

      // This comes too late to stop the run.
      hand.tap(spot_in(buttons[1]))
      wait(700ms)
    },
  )

  wait(1s)
  (panel, next) = (tab.bounding_box(css(".victory")), tab.bounding_box("Next safe"))
  expect stars(tab) == 3 and next.y + next.height <= min(panel.y + panel.height, F64(height))
}
