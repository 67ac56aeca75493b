// Any other control stops a long turn or a run where it is.
import test_tabs { BrowserTab, css, open_tab, wait }
import ../keys
import ../testing/screen { is_bar_down, log, log_at_rest, planned_turns }
import ../testing/steps { five_clicks_into_a_turn, open_planning, pick, write }

with test_tabs

// A control, and what it leaves if it's used five clicks into a turn of -18. `plan` is what's then
// shown of the plan, if that turn was being run.
data Interruption { control: Str, log: List<Int> = [-5], plan: List<Int> = [-13] }

const buttons: List<Interruption> = [
  Interruption { control: "Cabinet" },
  Interruption { control: "How to play" },
  Interruption { control: "Sound" },
  Interruption { control: "Planning", plan: [] },
  Interruption { control: "Hint" },
  Interruption { control: "One click counterclockwise", log: [-6] },
  Interruption { control: "One click clockwise", log: [-5, 1] },
  Interruption { control: "Undo click", log: [-4] },
  Interruption { control: "Undo turn", log: [] },
  Interruption { control: "Start over", log: [] },
]

// All that Planning adds, apart from Run plan.
const plan_controls: List<Interruption> = [
  Interruption { control: "Direction of new line: counterclockwise" },
  Interruption { control: "Clicks of new line" },
  Interruption { control: "Add after 1" },
  Interruption { control: "Stop" },
  Interruption { control: "Revise", log: [], plan: [-5, -13] },
  Interruption { control: "From the wheels as they stand" },
  Interruption { control: "Select line 1" },
  Interruption { control: "Direction of line 1: counterclockwise", plan: [13] },
  Interruption { control: "Clicks of line 1" },
  Interruption { control: "Delete line 1", plan: [] },
]

const shortcuts: List<Interruption> = [
  Interruption { control: "h" },
  Interruption { control: "left", log: [-6] },
  Interruption { control: "right", log: [-5, 1] },
  Interruption { control: "backspace", log: [-4] },
  Interruption { control: "z", log: [] },
  Interruption { control: "r", log: [] },
]

// A control that's added to the page needs a row in one of the lists.
fn count_controls(tab: BrowserTab) -> Int { tab.count(css("button, a, input, select")) }

fn five_clicks_into_a_run() -> BrowserTab {
  tab = open_planning("orrery")
  write(tab, [-18])
  tab.click("Run plan")
  wait(300ms)
  expect log(tab) == [-5] and planned_turns(tab) == [-13]
  tab
}

test "every button stops a long turn where it is" {
  set_time_limit(2m)
  row = buttons[each(0..buttons.size)]
  tab = five_clicks_into_a_turn()
  expect count_controls(tab) == buttons.size
  tab.click(row.control)
  expect log_at_rest(tab) == row.log
}

test "every key stops a long turn where it is" {
  set_time_limit(2m)
  expect keys.commands.size == shortcuts.size
  row = shortcuts[each(0..shortcuts.size)]
  tab = five_clicks_into_a_turn()
  tab.press(row.control)
  expect log_at_rest(tab) == row.log
}

test "every control stops a run where it is" {
  set_time_limit(5m)
  rows = buttons + plan_controls
  row = rows[each(0..rows.size)]
  tab = five_clicks_into_a_run()
  expect count_controls(tab) == rows.size + 1
  tab.click(row.control)
  expect log_at_rest(tab) == row.log and planned_turns(tab) == row.plan
}

test "taking hold of the dial stops a long turn where it is" {
  tab = open_tab("/")
  pick(tab, -18)
  wait(300ms)
  tab.point_at(css(".handle"), 40.0, 40.0)
  tab.pointer_down()
  expect log_at_rest(tab) == [-5]
}

test "picking on the forecast stops a long turn, and makes no other until the next pick" {
  tab = five_clicks_into_a_turn()
  pick(tab, each(-18, 6))
  expect log_at_rest(tab) == [-5]
  pick(tab, 2)
  expect log_at_rest(tab) == [-5, 2]
}

test "a press just after a long turn has ended doesn't start another" {
  tab = five_clicks_into_a_turn()
  wait(900ms)
  expect log(tab) == [-18]
  pick(tab, 6)
  expect log_at_rest(tab) == [-18]
}

test "going Back in the middle of a long turn leaves none of it for the safe before" {
  tab = open_tab("/?safe=orrery")
  tab.click("Cabinet")
  tab.click(css("a[href$=music_box]"))
  pick(tab, -18)
  wait(300ms)
  expect log(tab) == [-5]
  tab.back()
  expect log_at_rest(tab).is_empty() and tab.texts(css("h2")) == ["The Orrery"]
}

test "what's left of a turn that opened the safe isn't made on the next attempt" {
  tab = open_tab("/")
  pick(tab, 19)
  wait(700ms)
  tab.click(each("Play again", "Next safe"))
  expect log_at_rest(tab).is_empty() and not is_bar_down(tab)
}

type Stop = key | dial | forecast

test "a key, a hand on the dial or a press on the forecast stops a run, and adds no line" {
  set_time_limit(2m)
  tab = five_clicks_into_a_run()
  match each(Stop.key, :dial, :forecast) {
    :key => tab.press("h")
    :dial => {
      tab.point_at(css(".handle"), 40.0, 40.0)
      tab.pointer_down()
    }
    :forecast => pick(tab, 6)
  }

  expect log_at_rest(tab) == [-5] and planned_turns(tab) == [-13]
}

test "going Back in the middle of a run leaves none of it for the safe before" {
  tab = open_planning("tea_caddy")
  tab.click("Cabinet")
  tab.click(css("a[href$=orrery]"))
  write(tab, [-18])
  tab.click("Run plan")
  wait(300ms)
  tab.back()
  expect log_at_rest(tab).is_empty() and planned_turns(tab).is_empty()
}
