// While Planning is on, the forecast looks from the selected line, and a pick is only written down.
import test_tabs { BrowserTab, css }
import ../testing/hand { Hand, Pointer, spot_on_forecast }
import ../testing/screen {
  caption, forecast_title, ghost_angles, is_bar_down, log, log_at_rest, notch_angles, plan_readings,
  planned_turns, refusals, score, selected_line, stars,
}
import ../testing/steps { open_planning, pick, point_at_turn, run_to_the_end, write }

with test_tabs

fn lanes(tab: BrowserTab) -> List<Text> {
  List.filled_by(tab.count(css(".lane")), index => tab.name_of(css(".lane.tint-{index + 1}")))
}

test "the Writing Case is planned on the forecast, and nothing happens to the safe until it's run" {
  tab = open_planning("writing_case")
  start = notch_angles(tab)
  pick(tab, 7)
  expect plan_readings(tab) == ["C set, 0 changes"] and forecast_title(tab) == "After line 1"
  after_first = lanes(tab)
  expect after_first[2].starts_with(
    "Wheel C is set, and rests for 8 counterclockwise and 0 clockwise."
  )
  expect after_first[1].contains(" 6 clicks counterclockwise")
  pick(tab, -6)
  pick(tab, 3)
  expect plan_readings(tab)
    == ["C set, 0 changes", "B and C set, 1 change", "opens on its 3rd click, 2 changes"]
  expect log_at_rest(tab).is_empty() and score(tab) == ["0", "2", "0 of 3"]
  expect notch_angles(tab) == start and not is_bar_down(tab)
  expect tab.stored(:local, "progress") is none
  tab.click("Select line 1")
  expect lanes(tab) == after_first and forecast_title(tab) == "After line 1"
  run_to_the_end(tab)
  expect log(tab) == [7, -6, 3] and stars(tab) == 3 and planned_turns(tab).is_empty()
  expect tab.stored(:local, "progress") is not none
}

test "the ghost notches show the selected line's end, or a turn that's aimed from there" {
  tab = open_planning("writing_case")
  write(tab, [7, -6])
  expect ghost_angles(tab) == [270, 0, 0]
  tab.click("Select line 1")
  expect ghost_angles(tab) == [90, 60, 0]
  point_at_turn(tab, -5)
  expect ghost_angles(tab) == [300, 30, 0]
  expect caption(tab)
    == "Turning 5 clicks counterclockwise leaves C set. It’s a change of direction."
  tab.click("From the wheels as they stand")
  expect ghost_angles(tab).is_empty()
}

test "a picked turn goes after the selected line, or first if the forecast is on the real wheels" {
  tab = open_planning("writing_case")
  real = lanes(tab)
  write(tab, [7, -6])
  tab.click("Select line 1")
  pick(tab, -10)
  expect planned_turns(tab) == [7, -10, -6] and selected_line(tab) == ["2"]
  tab.click("From the wheels as they stand")
  expect lanes(tab) == real and forecast_title(tab) == "Real wheels"
  pick(tab, 15)
  expect planned_turns(tab) == [15, 7, -10, -6] and selected_line(tab) == ["1"]
}

test "from where the safe would be open, there's nothing to pick" {
  tab = open_planning("tea_caddy")
  write(tab, [5, -9, 4])
  tab.click(each("Select line 2", "Select line 3"))
  pick(tab, 6)
  expect planned_turns(tab) == [5, -9, 4] and ghost_angles(tab) == [0, 0]
  expect tab.count(css(".lane circle, .needles .aim")) == 0
  expect caption(tab) == "The safe would be open by here, so there’s nothing to pick."
}

test "with planning off, the forecast is on the real wheels and turns the dial" {
  tab = open_planning("writing_case")
  real = lanes(tab)
  write(tab, [7])
  tab.click("Planning")
  expect lanes(tab) == real and forecast_title(tab) == "Forecast" and ghost_angles(tab).is_empty()
  pick(tab, -3)
  expect log_at_rest(tab) == [-3]
  tab.click("Planning")
  expect planned_turns(tab) == [7]
}

test "a hint is about the real safe, and is only marked on a forecast of the real wheels" {
  tab = open_planning("orrery")
  write(tab, [11])
  tab.click("Hint")
  expect tab.texts(css(".hint")) == ["Turn 23 clicks clockwise. Par is still within reach."]
  expect tab.count(css(".hinted")) == 0
  tab.click("From the wheels as they stand")
  expect tab.count(css(".hinted")) == 1
}

test "the list follows the picks while the forecast holds still, and a 21st is refused" {
  set_time_limit(2m)
  tab = open_planning("orrery")
  (width, height) = each((1280, 800), (390, 844))
  tab.resize(width, height)
  tab.hover(css(".plot"))
  plot = tab.bounding_box(css(".plot"))
  for count in 0..20 {
    pick(tab, if count % 2 == 0 { 5 } else { -5 })
  }

  expect tab.bounding_box(css(".plot")) == plot and refusals(tab).is_empty()
  (list, last) = (tab.bounding_box(css(".lines")), tab.bounding_box(css("li.selected")))
  expect list.y <= last.y and last.y + last.height <= list.y + list.height + 1.0
  lines = planned_turns(tab)
  pick(tab, 5)
  expect refusals(tab) == ["A plan can’t have more than 20 lines."]
  expect planned_turns(tab) == lines and lines.size == 20 and log(tab).is_empty()
}

test "a dot catches a finger from further off than a mouse, and only in its own row" {
  (pointer, row, written) =
    each((Pointer.finger, 0, 7), (Pointer.mouse, 0, 8), (Pointer.finger, 1, 8))
  tab = open_planning("writing_case")
  Hand { tab, pointer }.tap(spot_on_forecast(tab, 7, row: row).toward(90.0, 11.0))
  expect planned_turns(tab) == [written]
}
