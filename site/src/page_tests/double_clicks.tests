// A double click counts once on the forecast, and never falls through to another control.
import test_tabs { open_tab, wait }
import ../testing/screen { log, log_at_rest, planned_turns }
import ../testing/steps { five_clicks_into_a_turn, open_planning, pick, write }

with test_tabs

test "a double click makes one turn" {
  tab = open_tab("/")
  pick(tab, 1)
  wait(150ms)
  pick(tab, 1)
  expect log_at_rest(tab) == [1]
}

test "a double click makes the whole of a long turn" {
  tab = open_tab("/")
  pick(tab, -18)
  wait(150ms)
  pick(tab, -18)
  expect log_at_rest(tab) == [-18]
}

test "a quick pick somewhere else isn't a double click" {
  tab = open_tab("/")
  pick(tab, -18)
  wait(150ms)
  pick(tab, 6)
  expect log_at_rest(tab) == [-3]
}

test "a double click on the forecast puts in one line" {
  tab = open_planning("writing_case")
  pick(tab, 7)
  wait(150ms)
  pick(tab, 7)
  expect planned_turns(tab) == [7]
}

test "a double click on Run plan runs it once, at the usual pace" {
  tab = open_planning("orrery")
  write(tab, [-18])
  tab.double_click("Run plan")
  wait(300ms)
  expect log(tab) == [-5] and planned_turns(tab) == [-13]
}

test "a double click on Delete leaves the line that takes its place" {
  tab = open_planning("orrery")
  write(tab, [1, 2, 3])
  tab.hover("Delete line 1")
  for _ in 0..2 {
    tab.pointer_down()
    tab.pointer_up()
  }

  expect planned_turns(tab) == [2, 3]
}

test "a double click that stops a long turn doesn't start another" {
  tab = five_clicks_into_a_turn()
  pick(tab, 6)
  wait(150ms)
  pick(tab, 6)
  expect log_at_rest(tab) == [-5]
}
