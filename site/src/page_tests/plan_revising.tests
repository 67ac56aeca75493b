// Revise moves the log into the plan.
import test_tabs { css }
import ../testing/screen {
  log, notch_angles, pin_angles, plan_readings, planned_turns, refusals, score, selected_line,
  stars,
}
import ../testing/steps { open_planning, play, run_to_the_end, write }

with test_tabs

test "Revise moves the log into the plan and rewinds the safe, but doesn't forget a hint" {
  tab = open_planning("orrery")
  start = (notch_angles(tab), pin_angles(tab))
  expect tab.is_disabled("Revise")
  tab.click("Hint")
  play(tab, [11, -2])
  write(tab, [4])
  tab.click("Revise")
  expect log(tab).is_empty() and (notch_angles(tab), pin_angles(tab)) == start
  expect planned_turns(tab) == [11, -2, 4] and selected_line(tab) == ["3"]
  expect plan_readings(tab)[2] == "nothing set, 2 changes, over par"
  tab.type("Clicks of line 1", "23")
  expect plan_readings(tab)[2] == "never reached"
  run_to_the_end(tab)
  expect score(tab)[0] == "1" and stars(tab) == 2 and tab.is_disabled("Revise")
}

test "Revise is refused for a turn that's too long for a line" {
  set_time_limit(2m)
  tab = open_planning("orrery")
  write(tab, [99])
  tab.click("Delete line 1")
  play(tab, [100])
  tab.click("Revise")
  expect refusals(tab)
    == ["Your turn of 100 clicks clockwise won’t fit on a line, which holds up to 99."]
  expect log(tab) == [100] and planned_turns(tab).is_empty()
  tab.click("Undo click")
  tab.click("Revise")
  expect log(tab).is_empty() and planned_turns(tab) == [99]
}

test "Revise is refused for too many lines, and only takes a hint away if it rewinds" {
  set_time_limit(2m)
  tab = open_planning("orrery")
  write(tab, [4])
  for _ in 0..10 { play(tab, [2, -2]) }
  tab.click("Hint")
  tab.click("Revise")
  expect refusals(tab) == ["With your turns, the plan would have more than 20 lines."]
  expect log(tab).size == 20 and planned_turns(tab) == [4] and tab.count(css(".hint")) == 1
  tab.click("Delete line 1")
  tab.click("Revise")
  expect log(tab).is_empty() and planned_turns(tab).size == 20 and tab.count(css(".hint")) == 0
}
