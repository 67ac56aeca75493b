// How a slip of one click is forgiven on the page.
import test_tabs { BrowserTab, css, open_tab, wait }
import ../testing/screen {
  caption, is_bar_down, log, notch_angles, pin_angles, plan_readings, planned_turns, score, stars,
}
import ../testing/steps { open_planning, pick, play, point_at_turn, turn, write }

with test_tabs

// The log, and the changes of direction that the score shows.
fn tally(tab: BrowserTab) -> (List<Int>, Text) { (log(tab), score(tab)[0]) }

test "a slip counts until the next click forgives it, and puts every wheel and pin back" {
  tab = open_tab("/?safe=tea_caddy")
  play(tab, [3])
  before = (notch_angles(tab), pin_angles(tab))
  play(tab, [-1])
  expect tally(tab) == ([3, -1], "1") and (notch_angles(tab), pin_angles(tab)) != before
  play(tab, [1])
  expect tally(tab) == ([3], "0") and (notch_angles(tab), pin_angles(tab)) == before
  play(tab, [2, -2])
  expect tally(tab) == ([5, -2], "1") and stars(tab) == 3
}

test "two slips on the Orrery cost nothing, by the keys or the buttons, and the best is saved" {
  tab = open_tab("/?safe=orrery")
  uses_keys = each(true, false)
  for clicks in [9, -1, 8, -1, 8, -2] {
    if uses_keys { play(tab, [clicks]) } else { turn(tab, clicks) }
  }

  expect tally(tab) == ([23, -2], "1") and stars(tab) == 3
  tab.click("Cabinet")
  expect tab.texts(css(".opened small")) == ["Best: 1 change"]
}

test "a slip is forgiven however long the pause" {
  tab = open_tab("/?safe=writing_case")
  play(tab, [7, -4, 1])
  expect tally(tab) == ([7, -4, 1], "2")
  wait(10s)
  play(tab, [-3])
  expect tally(tab) == ([7, -6], "1")
  play(tab, [3])
  expect tally(tab) == ([7, -6, 3], "2") and stars(tab) == 3
}

test "two clicks back aren't a slip" {
  tab = open_tab("/?safe=tea_caddy")
  play(tab, [3, -2, 4, -2])
  expect tally(tab) == ([3, -2, 4, -2], "3") and stars(tab) == 2
}

test "a first turn of one click isn't a slip, but can be slipped from again and again" {
  tab = open_tab("/?safe=tea_caddy")
  play(tab, [-1, 5])
  expect tally(tab) == ([-1, 5], "1")
  tab.click("Start over")
  play(tab, [1, -1, 1, -1, 1])
  expect tally(tab) == ([1], "0")
}

test "Undo doesn't bring forgiven clicks back, and can cut a turn down to a slip" {
  tab = open_tab("/?safe=tea_caddy")
  play(tab, [3, -1, 1])
  tab.click("Undo click")
  expect log(tab) == [2]
  tab.click("Undo turn")
  expect log(tab).is_empty()
  play(tab, [3, -2])
  tab.click("Undo click")
  play(tab, [1])
  expect tally(tab) == ([3], "0")
}

test "one click back that opens the safe still counts, and can't be forgiven" {
  tab = open_tab("/?safe=lantern")
  play(tab, [-16, 4, -1])
  expect tally(tab) == ([-16, 4, -1], "2") and stars(tab) == 3
  play(tab, [1])
  expect tally(tab) == ([-16, 4, -1], "2") and stars(tab) == 3 and is_bar_down(tab)
}

test "a turn that's picked after a slip forgives it, and isn't called a change" {
  tab = open_tab("/?safe=tea_caddy")
  play(tab, [3, -1])
  point_at_turn(tab, 3)
  expect caption(tab) == "Turning 3 clicks clockwise leaves B set."
  pick(tab, 3)
  wait(1s)
  expect tally(tab) == ([5], "0")
}

test "a plan reads a slip as forgiven, and runs to what it read" {
  tab = open_planning("tea_caddy")
  write(tab, [3, -1, 3, -2])
  expect plan_readings(tab) == [
    "A set, 0 changes",
    "nothing set, 1 change",
    "B set, 0 changes",
    "opens on its 2nd click, 1 change",
  ]

  tab.click("Run plan")
  wait(2s)
  expect tally(tab) == ([5, -2], "1") and stars(tab) == 3
}

test "Revise moves a slip into the plan, but not one that's been forgiven" {
  tab = open_planning("orrery")
  play(tab, [9, -1, 8, -1])
  tab.click("Revise")
  expect planned_turns(tab) == [16, -1]
}
