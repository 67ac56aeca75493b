// How the plan, the forecast and the real safe work together on the page.
import test_tabs { BrowserTab, css, wait }
import ./testing/samples { vault_solution }
import ./testing/screen { is_bar_down, log, log_at_rest, notch_angles, pin_angles, plan_readings, planned_turns, refusals, score, selected_line, stars }
import ./testing/steps { open_planning, pick, play, point_at_turn, write }

with test_tabs

fn forecast_title(tab: BrowserTab) -> Text { tab.texts(css(".planner h3"))[0] }

fn lanes(tab: BrowserTab) -> List<Text> {
  List.filled_by(tab.count(css(".lane")), index => tab.name_of(css(".lane.tint-{index + 1}")))
}

// The angle of each ghost notch, in degrees from 0 to 359.
fn ghost_angles(tab: BrowserTab) -> List<Int> {
  List.filled_by(tab.count(css(".ghost-notch")), index => {
    transform = tab.attribute(css(".ghost-notch.tint-{index + 1}"), "transform") else ""
    degrees = (transform.cut_text("rotate(").1 else "").replace(")", "").to_float()
      else panic("the ghost has no rotation")
    degrees.round().to_int_clamped().floor_mod(360)
  })
}

fn run_to_the_end(tab: BrowserTab) {
  tab.click("Run plan")
  wait(5s)
}

test "the Writing Case is planned on the forecast, and nothing happens to the safe until it's run" {
  tab = open_planning("writing_case")
  start = notch_angles(tab)
  pick(tab, 7)
  expect plan_readings(tab) == ["C set, 0 changes"] and forecast_title(tab) == "After line 1"
  after_first = lanes(tab)
  expect after_first[2].starts_with(
    "Wheel C is set, and rests for 8 counterclockwise and 0 clockwise."
  )
  expect after_first[1].contains(" 6 clicks counterclockwise")
  pick(tab, -6)
  pick(tab, 3)
  expect plan_readings(tab)
    == ["C set, 0 changes", "B and C set, 1 change", "opens on its 3rd click, 2 changes"]
  expect log_at_rest(tab).is_empty() and score(tab) == ["0", "2", "0 of 3"]
  expect notch_angles(tab) == start and not is_bar_down(tab)
  expect tab.stored(:local, "progress") is none
  tab.click("Select line 1")
  expect lanes(tab) == after_first and forecast_title(tab) == "After line 1"
  run_to_the_end(tab)
  expect log(tab) == [7, -6, 3] and stars(tab) == 3 and planned_turns(tab).is_empty()
  expect tab.stored(:local, "progress") is not none
}

test "the ghost notches show the selected line's end, or a turn that's aimed from there" {
  tab = open_planning("writing_case")
  write(tab, [7, -6])
  expect ghost_angles(tab) == [270, 0, 0]
  tab.click("Select line 1")
  expect ghost_angles(tab) == [90, 60, 0]
  point_at_turn(tab, -5)
  expect ghost_angles(tab) == [300, 30, 0]
  expect tab.texts(css(".caption"))
    == ["Turning 5 clicks counterclockwise leaves C set. It’s a change of direction."]
  tab.click("From the wheels as they stand")
  expect ghost_angles(tab).is_empty()
}

test "a picked turn goes after the selected line, or first if the forecast is on the real wheels" {
  tab = open_planning("writing_case")
  real = lanes(tab)
  write(tab, [7, -6])
  tab.click("Select line 1")
  pick(tab, -10)
  expect planned_turns(tab) == [7, -10, -6] and selected_line(tab) == ["2"]
  tab.click("From the wheels as they stand")
  expect lanes(tab) == real and forecast_title(tab) == "Real wheels"
  pick(tab, 15)
  expect planned_turns(tab) == [15, 7, -10, -6] and selected_line(tab) == ["1"]
}

test "a double click on the forecast puts in one line" {
  tab = open_planning("writing_case")
  pick(tab, 7)
  wait(150ms)
  pick(tab, 7)
  expect planned_turns(tab) == [7]
}

test "from where the safe would be open, there's nothing to pick" {
  tab = open_planning("tea_caddy")
  write(tab, [5, -9, 4])
  tab.click(each("Select line 2", "Select line 3"))
  pick(tab, 6)
  expect planned_turns(tab) == [5, -9, 4] and ghost_angles(tab) == [0, 0]
  expect tab.count(css(".lane circle, .needles .aim")) == 0
  expect tab.texts(css(".caption"))
    == ["The safe would be open by here, so there’s nothing to pick."]
}

test "with planning off, the forecast is on the real wheels and turns the dial" {
  tab = open_planning("writing_case")
  real = lanes(tab)
  write(tab, [7])
  tab.click("Planning")
  expect lanes(tab) == real and forecast_title(tab) == "Forecast" and ghost_angles(tab).is_empty()
  pick(tab, -3)
  expect log_at_rest(tab) == [-3]
  tab.click("Planning")
  expect planned_turns(tab) == [7]
}

test "a hint is about the real safe, and is only marked on a forecast of the real wheels" {
  tab = open_planning("orrery")
  write(tab, [11])
  tab.click("Hint")
  expect tab.texts(css(".hint")) == ["Turn 23 clicks clockwise. Par is still within reach."]
  expect tab.count(css(".hinted")) == 0
  tab.click("From the wheels as they stand")
  expect tab.count(css(".hinted")) == 1
}

test "the list follows the picks while the forecast holds still, and a 21st is refused" {
  set_time_limit(2m)
  tab = open_planning("orrery")
  (width, height) = each((1280, 800), (390, 844))
  tab.resize(width, height)
  tab.hover(css(".plot"))
  plot = tab.bounding_box(css(".plot"))
  for count in 0..20 {
    pick(tab, if count % 2 == 0 { 5 } else { -5 })
  }

  expect tab.bounding_box(css(".plot")) == plot and refusals(tab).is_empty()
  (list, last) = (tab.bounding_box(css(".lines")), tab.bounding_box(css("li.selected")))
  expect list.y <= last.y and last.y + last.height <= list.y + list.height + 1.0
  lines = planned_turns(tab)
  pick(tab, 5)
  expect refusals(tab) == ["A plan can’t have more than 20 lines."]
  expect planned_turns(tab) == lines and lines.size == 20 and log(tab).is_empty()
}

test "a run ends on the click that opens the safe, and none of it is left for the next attempt" {
  tab = open_planning("tea_caddy")
  write(tab, [5, -9, 4])
  expect plan_readings(tab)
    == ["B set, 0 changes", "opens on its 2nd click, 1 change", "never reached"]
  tab.click("Run plan")
  wait(400ms)
  expect log(tab) == [5, -2] and stars(tab) == 3 and planned_turns(tab).is_empty()
  tab.click("Play again")
  expect log_at_rest(tab).is_empty()
}

test "lines that go the same way stay apart in the plan, and are one turn in the log" {
  tab = open_planning("tea_caddy")
  write(tab, [2, 3, -2])
  expect plan_readings(tab)
    == ["nothing set, 0 changes", "B set, 0 changes", "opens on its 2nd click, 1 change"]
  run_to_the_end(tab)
  expect log(tab) == [5, -2]
}

test "the Queen's Vault reads the same after a stop, and opens as it said" {
  tab = open_planning("queens_vault")
  write(tab, vault_solution)
  promised = plan_readings(tab)
  expect promised == [
    "F and G set, 0 changes",
    "E, F and G set, 1 change",
    "D, E, F and G set, 2 changes",
    "C, D, E, F and G set, 3 changes",
    "B, C, D, E, F and G set, 4 changes",
    "opens on its 2nd click, 5 changes",
  ]

  tab.click("Run plan")
  wait(600ms)
  tab.click("Stop")
  expect log_at_rest(tab) == [-10] and planned_turns(tab) == [-15] + vault_solution[1..]
  expect plan_readings(tab) == promised
  run_to_the_end(tab)
  expect score(tab) == ["5", "5", "7 of 7"] and stars(tab) == 3
}

test "a run's turns count a hint down and can be undone, and the wheels end where the ghosts were" {
  tab = open_planning("orrery")
  write(tab, [15, 5])
  ghosts = ghost_angles(tab)
  tab.click("Hint")
  run_to_the_end(tab)
  expect notch_angles(tab) == ghosts and forecast_title(tab) == "Real wheels"
  expect tab.texts(css(".hint")) == ["Turn 3 clicks clockwise. Par is still within reach."]
  tab.click("Undo click")
  expect log(tab) == [19] and planned_turns(tab).is_empty()
}

test "a double click on Run plan runs it once, at the usual pace" {
  tab = open_planning("orrery")
  write(tab, [-18])
  tab.double_click("Run plan")
  wait(300ms)
  expect log(tab) == [-5] and planned_turns(tab) == [-13]
}

test "a line that's still being typed in counts down as it's run" {
  tab = open_planning("orrery")
  write(tab, [-1])
  tab.type("Clicks of line 1", "18")
  tab.fire_event("Run plan", "click")
  wait(300ms)
  expect tab.is_focused("Clicks of line 1") and planned_turns(tab) == [-13]
}

test "writing and editing a plan that would open the safe moves nothing and earns nothing" {
  tab = open_planning("tea_caddy")
  play(tab, [5])
  before = (notch_angles(tab), pin_angles(tab), score(tab), log(tab))
  pick(tab, -2)
  write(tab, [9])
  tab.click("Direction of line 2: clockwise")
  tab.click("Delete line 1")
  tab.type("Clicks of line 1", "2")
  tab.press("enter")
  tab.click("Select line 1")
  wait(2s)
  expect plan_readings(tab) == ["opens on its 2nd click, 1 change"]
  expect (notch_angles(tab), pin_angles(tab), score(tab), log(tab)) == before
  expect not is_bar_down(tab) and stars(tab) == 0 and tab.stored(:local, "progress") is none
}

test "Revise moves the log into the plan and rewinds the safe, but doesn't forget a hint" {
  tab = open_planning("orrery")
  start = (notch_angles(tab), pin_angles(tab))
  expect tab.is_disabled("Revise")
  tab.click("Hint")
  play(tab, [11, -2])
  write(tab, [4])
  tab.click("Revise")
  expect log(tab).is_empty() and (notch_angles(tab), pin_angles(tab)) == start
  expect planned_turns(tab) == [11, -2, 4] and selected_line(tab) == ["3"]
  expect plan_readings(tab)[2] == "nothing set, 2 changes, over par"
  tab.type("Clicks of line 1", "23")
  expect plan_readings(tab)[2] == "never reached"
  run_to_the_end(tab)
  expect score(tab)[0] == "1" and stars(tab) == 2 and tab.is_disabled("Revise")
}

test "Revise is refused for a turn that's too long for a line" {
  set_time_limit(2m)
  tab = open_planning("orrery")
  write(tab, [99])
  tab.click("Delete line 1")
  play(tab, [100])
  tab.click("Revise")
  expect refusals(tab)
    == ["Your turn of 100 clicks clockwise won’t fit on a line, which holds up to 99."]
  expect log(tab) == [100] and planned_turns(tab).is_empty()
  tab.click("Undo click")
  tab.click("Revise")
  expect log(tab).is_empty() and planned_turns(tab) == [99]
}

test "Revise is refused for too many lines, and only takes a hint away if it rewinds" {
  set_time_limit(2m)
  tab = open_planning("orrery")
  write(tab, [4])
  for _ in 0..10 { play(tab, [2, -2]) }
  tab.click("Hint")
  tab.click("Revise")
  expect refusals(tab) == ["With your turns, the plan would have more than 20 lines."]
  expect log(tab).size == 20 and planned_turns(tab) == [4] and tab.count(css(".hint")) == 1
  tab.click("Delete line 1")
  tab.click("Revise")
  expect log(tab).is_empty() and planned_turns(tab).size == 20 and tab.count(css(".hint")) == 0
}
