// Typing, changing and deleting a plan's lines, and what empties it.
import test_tabs { BrowserTab, css, open_blank_tab, open_tab, wait }
import ../testing/screen {
  is_bar_down, log, notch_angles, pin_angles, plan_readings, planned_turns, refusals, score,
  selected_line, stars,
}
import ../testing/steps { open_planning, pick, play, press_keys, turn, write }

with test_tabs

const bad_number = "A line needs a whole number of clicks, from 1 to 99."

test "planning is off at first, and switching it off keeps the lines" {
  tab = open_tab("/")
  expect not tab.is_checked("Planning") and tab.count(css(".plan-panel")) == 0
  tab.click("Planning")
  write(tab, [3, -4])
  tab.click("Planning")
  expect tab.count(css(".plan-panel")) == 0
  tab.click("Planning")
  expect planned_turns(tab) == [3, -4]
}

// Presses Tab, or Shift and Tab, until the control has the focus.
fn reach(tab: BrowserTab, control: Str, key: Str = "tab") {
  for _ in 0..20 {
    if tab.is_focused(control) { return }
    tab.press(key)
  }

  panic("the keyboard can't reach it")
}

test "the Orrery's plan is written and changed by the keyboard alone, and the dial doesn't move" {
  tab = open_tab("/?safe=orrery")
  start = notch_angles(tab)
  reach(tab, "Planning")
  tab.press("space")
  reach(tab, "Clicks of new line")
  press_keys(tab, "1 1 enter shift+tab space tab 2 enter")
  expect plan_readings(tab) == ["B set, 0 changes", "A and B set, 1 change"]
  reach(tab, "Clicks of line 1")
  press_keys(tab, "end left backspace 2 right backspace 3")
  expect planned_turns(tab) == [23, -2]
  expect plan_readings(tab) == ["B and C set, 0 changes", "opens on its 2nd click, 1 change"]
  expect log(tab).is_empty() and notch_angles(tab) == start and not is_bar_down(tab)

  reach(tab, "Select line 1", key: "shift+tab")
  tab.press("enter")
  reach(tab, "Clicks of new line", key: "shift+tab")
  press_keys(tab, "7 enter")
  expect planned_turns(tab) == [23, -7, -2]
  reach(tab, "Delete line 2")
  tab.press("enter")
  expect planned_turns(tab) == [23, -2] and refusals(tab).is_empty()
}

test "a finger puts a line anywhere, turns it round and deletes it" {
  tab = open_blank_tab()
  tab.add_touch_screen()
  tab.resize(390, 844)
  tab.visit("/?safe=orrery")
  tab.tap("Planning")
  write(tab, [1, 2])
  tab.tap("From the wheels as they stand")
  expect selected_line(tab).is_empty()
  tab.type("Clicks of new line", "3")
  tab.tap("Add first")
  tab.tap(css(".lines li:nth-child(2) .reading"))
  tab.type("Clicks of new line", "4")
  tab.tap("Add after 2")
  tab.tap("Direction of line 4: clockwise")
  expect planned_turns(tab) == [3, 1, 4, -2] and selected_line(tab) == ["3"]
  tab.tap("Delete line 1")
  expect planned_turns(tab) == [1, 4, -2] and selected_line(tab) == ["2"]
}

test "the readings follow the real safe, and the lines stay as written" {
  tab = open_planning("tea_caddy")
  write(tab, [5, -2])
  turn(tab, -1)
  expect planned_turns(tab) == [5, -2]
  expect plan_readings(tab) == ["nothing set, 1 change", "nothing set, 2 changes, over par"]
  expect tab.texts(css(".reading .over-par")) == ["2 changes, over par"]
  tab.click(each("Undo click", "Undo turn", "Start over"))
  expect planned_turns(tab) == [5, -2]
  expect plan_readings(tab) == ["B set, 0 changes", "opens on its 2nd click, 1 change"]
}

test "a bad number is refused with the reason, and the line is as it was" {
  set_time_limit(2m)
  tab = open_planning("orrery")
  write(tab, [99])
  expect plan_readings(tab) == ["nothing set, 0 changes"]
  tab.type("Clicks of line 1", each("0", "100", "2.5", "x", "", "23x"))
  expect tab.attribute("Clicks of line 1", "aria-invalid") == "true"
  expect plan_readings(tab) == ["nothing set, 0 changes"]
  tab.press(each("enter", "tab"))
  expect refusals(tab) == [bad_number] and planned_turns(tab) == [99]
}

test "a new line with a bad number is refused with the reason" {
  tab = open_planning("orrery")
  tab.type("Clicks of new line", each("0", "100", "2.5", "x", ""))
  tab.click("Add first")
  expect refusals(tab) == [bad_number] and planned_turns(tab).is_empty()
}

test "a 21st line is refused when it's typed" {
  set_time_limit(2m)
  tab = open_planning("orrery")
  write(tab, List.filled(20, 1))
  expect refusals(tab).is_empty()
  write(tab, [2])
  expect refusals(tab) == ["A plan can’t have more than 20 lines."]
  expect planned_turns(tab) == List.filled(20, 1) and selected_line(tab) == ["20"]
}

test "opening the safe by hand empties the plan, and none can be written until it's locked" {
  tab = open_planning("tea_caddy")
  write(tab, [3])
  turn(tab, 5)
  turn(tab, -2)
  expect planned_turns(tab).is_empty() and tab.is_disabled("Add first")
  expect stars(tab) == 3
  tab.click("Play again")
  expect planned_turns(tab).is_empty() and tab.is_enabled("Add first")
}

test "going to another safe or reloading empties the plan" {
  tab = open_planning("tea_caddy")
  write(tab, [3])
  tab.click("Cabinet")
  tab.click(css("a[href$=orrery]"))
  expect tab.is_checked("Planning") and planned_turns(tab).is_empty()
  write(tab, [3])
  tab.back()
  expect planned_turns(tab).is_empty()
  write(tab, [3])
  tab.reload()
  expect not tab.is_checked("Planning")
  tab.click("Planning")
  expect planned_turns(tab).is_empty()
}

test "writing and editing a plan that would open the safe moves nothing and earns nothing" {
  tab = open_planning("tea_caddy")
  play(tab, [5])
  before = (notch_angles(tab), pin_angles(tab), score(tab), log(tab))
  pick(tab, -2)
  write(tab, [9])
  tab.click("Direction of line 2: clockwise")
  tab.click("Delete line 1")
  tab.type("Clicks of line 1", "2")
  tab.press("enter")
  tab.click("Select line 1")
  wait(2s)
  expect plan_readings(tab) == ["opens on its 2nd click, 1 change"]
  expect (notch_angles(tab), pin_angles(tab), score(tab), log(tab)) == before
  expect not is_bar_down(tab) and stars(tab) == 0 and tab.stored(:local, "progress") is none
}
