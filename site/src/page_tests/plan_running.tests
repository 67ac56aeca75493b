// Run plan does what the plan said.
import test_tabs { css, wait }
import ../testing/samples { vault_solution }
import ../testing/screen {
  forecast_title, ghost_angles, log, log_at_rest, notch_angles, plan_readings, planned_turns, score,
  stars,
}
import ../testing/steps { open_planning, run_to_the_end, write }

with test_tabs

test "a run ends on the click that opens the safe, and none of it is left for the next attempt" {
  tab = open_planning("tea_caddy")
  write(tab, [5, -9, 4])
  expect plan_readings(tab)
    == ["B set, 0 changes", "opens on its 2nd click, 1 change", "never reached"]
  tab.click("Run plan")
  wait(400ms)
  expect log(tab) == [5, -2] and stars(tab) == 3 and planned_turns(tab).is_empty()
  tab.click("Play again")
  expect log_at_rest(tab).is_empty()
}

test "lines that go the same way stay apart in the plan, and are one turn in the log" {
  tab = open_planning("tea_caddy")
  write(tab, [2, 3, -2])
  expect plan_readings(tab)
    == ["nothing set, 0 changes", "B set, 0 changes", "opens on its 2nd click, 1 change"]
  run_to_the_end(tab)
  expect log(tab) == [5, -2]
}

test "the Queen's Vault reads the same after a stop, and opens as it said" {
  tab = open_planning("queens_vault")
  write(tab, vault_solution)
  promised = plan_readings(tab)
  expect promised == [
    "F and G set, 0 changes",
    "E, F and G set, 1 change",
    "D, E, F and G set, 2 changes",
    "C, D, E, F and G set, 3 changes",
    "B, C, D, E, F and G set, 4 changes",
    "opens on its 2nd click, 5 changes",
  ]

  tab.click("Run plan")
  wait(600ms)
  tab.click("Stop")
  expect log_at_rest(tab) == [-10] and planned_turns(tab) == [-15] + vault_solution[1..]
  expect plan_readings(tab) == promised
  run_to_the_end(tab)
  expect score(tab) == ["5", "5", "7 of 7"] and stars(tab) == 3
}

test "a run's turns count a hint down and can be undone, and the wheels end where the ghosts were" {
  tab = open_planning("orrery")
  write(tab, [15, 5])
  ghosts = ghost_angles(tab)
  tab.click("Hint")
  run_to_the_end(tab)
  expect notch_angles(tab) == ghosts and forecast_title(tab) == "Real wheels"
  expect tab.texts(css(".hint")) == ["Turn 3 clicks clockwise. Par is still within reach."]
  tab.click("Undo click")
  expect log(tab) == [19] and planned_turns(tab).is_empty()
}

test "a line that's still being typed in counts down as it's run" {
  tab = open_planning("orrery")
  write(tab, [-1])
  tab.type("Clicks of line 1", "18")
  tab.fire_event("Run plan", "click")
  wait(300ms)
  expect tab.is_focused("Clicks of line 1") and planned_turns(tab) == [-13]
}
