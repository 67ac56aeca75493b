// The safe holds still as it opens, and then the stars come into sight.
import test_tabs { css, open_tab, wait }
import ../attempt { direction_of }
import ../testing/hand { Pointer, mouse_in, open_with, spot_in }
import ../testing/samples { all_but_last_click, vault_solution }
import ../testing/screen { expect_in_sight_together, is_bar_down, stars }
import ../testing/steps { open_planning, play, turn, write }

with test_tabs

test "on a phone, the bar is still in sight when it drops" {
  tab = open_tab("/?safe=tea_caddy")
  tab.resize(390, 664)
  turn(tab, 5)
  turn(tab, -2)
  wait(500ms)
  expect is_bar_down(tab) and tab.bounding_box(css(".beam")).y >= 0.0
}

// Each window, and how far down it's scrolled, where 5000 pixels is to the foot of the page.
const windows = [
  (320, 568, 0.0), (390, 664, 0.0), (768, 900, 0.0), (844, 390, 0.0), (900, 400, 0.0),
  (1280, 800, 0.0), (390, 844, 175.0), (390, 844, 5000.0), (768, 1024, 5000.0), (1280, 600, 5000.0),
]

// The Tea Caddy's forecast is smaller than the stars' panel, which could push things out of place.
// The Queen's Vault's is larger, so a scrolled page could be pulled back as it goes.
test "a safe that's opened by hand holds still, and then the stars and the way on are shown" {
  set_time_limit(2m)
  (width, height, scrolled) = windows[each(0..windows.size)]
  (safe, solution, pointer) = if scrolled == 0.0 {
    ("tea_caddy", [5, -2][..], Pointer.mouse)
  } else {
    ("queens_vault", vault_solution[..], Pointer.finger)
  }

  hand = open_with(pointer, safe, width: width, height: height)
  tab = hand.tab
  play(tab, all_but_last_click(solution))
  hand.scroll_to(scrolled)
  locked = tab.bounding_box(css(".case"))
  always(
    () => tab.bounding_box(css(".case")) == locked,
    () => {
      match pointer {
        :mouse => play(tab, [-1])
        :finger => hand.tap(spot_in(tab.bounding_box("One click clockwise")))
      }

      // The door has finished swinging by then.
      wait(1400ms)
    },
  )

  expect tab.is_focused(css(".victory"))
  wait(1s)
  expect stars(tab) == 3
  expect_in_sight_together(tab, F64(width), F64(height), [".award", ".victory a"])
}

// Each window, and whether the safe is scrolled to its top, where a phone pins it.
const planning_windows = [
  (320, 568, true), (390, 664, true), (390, 844, false), (844, 390, true), (1280, 800, true),
]

test "a run can be watched, and the safe holds still as the run opens it" {
  set_time_limit(2m)
  (width, height, is_at_top) = planning_windows[each(0..planning_windows.size)]
  tab = open_planning("tea_caddy")
  tab.resize(width, height)
  write(tab, [5, -2])
  if is_at_top {
    tab.scroll_by(css(".controls"), 0.0, tab.bounding_box(css(".case")).y - 4.0)
  } else {
    mouse_in(tab).scroll_to(180.0)
  }

  before = tab.bounding_box(css(".case"))
  tab.click("Run plan")
  expect_in_sight_together(tab, F64(width), F64(height), [".case", ".actions"])
  locked = tab.bounding_box(css(".case"))
  expect is_at_top or (locked == before and locked.y > 0.0)
  always(() => tab.bounding_box(css(".case")) == locked, () => wait(1700ms))
  expect is_bar_down(tab)
}

// The stars need more room than the Tea Caddy's forecast, and mostly less than the Queen's Vault's.
test "on a phone, Run plan and Stop hold still while a run opens the safe" {
  set_time_limit(2m)
  (width, height) = each((390, 844), (844, 390))
  (safe, turns) = each(("tea_caddy", [5, -2][..]), ("queens_vault", vault_solution[..]))
  hand = open_with(:finger, safe, width: width, height: height)
  tab = hand.tab
  tab.click("Planning")
  play(tab, all_but_last_click(turns))
  write(tab, [direction_of(turns[turns.size - 1]).step])
  hand.scroll_to(250.0)
  buttons = tab.bounding_boxes(css(".actions button"))
  always(
    () => tab.bounding_boxes(css(".actions button")) == buttons,
    () => {
      hand.tap(spot_in(buttons[0]))
      wait(700ms)

      // This comes too late to stop the run.
      hand.tap(spot_in(buttons[1]))
      wait(700ms)
    },
  )

  wait(1s)
  (panel, next) = (tab.bounding_box(css(".victory")), tab.bounding_box("Next safe"))
  expect stars(tab) == 3 and next.y + next.height <= min(panel.y + panel.height, F64(height))
}
