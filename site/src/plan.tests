import ./showpieces { Showpiece }
import ./testing/samples { written }

fn Plan.turns(self) -> List<Int> { @lines.map(line => line.turn()) }

test read_clicks {
  "1"    => 1
  "99"   => 99
  " 07 " => 7
}

expect ["0", "100", "2.5", "x", "", " ", "-3", "1e1", "1 2", "99999999999999999999"].all(
  typed => read_clicks(typed) is none
)

test "a new line goes after the selected one, or else first, and is never merged" {
  var plan = written([2, 3])
  plan.select(1)
  plan.add(:counterclockwise, 9)
  expect plan.turns() == [2, -9, 3] and plan.selected == 2
  plan.select(0)
  plan.add(:clockwise, 99)
  expect plan.turns() == [99, 2, -9, 3] and plan.selected == 1
}

test "the selection stays with its line, or goes to the one before" {
  var plan = written([1, 2, 3, 4, 5])
  plan.select(3)
  plan.change(0, :counterclockwise, 7)
  plan.delete(4)
  expect plan.turns() == [-7, 2, 3, 4] and plan.selected == 3
  plan.delete(0)
  expect plan.turns() == [2, 3, 4] and plan.selected == 2
  plan.delete(1)
  expect plan.turns() == [2, 4] and plan.selected == 1
  plan.delete(0)
  expect plan.turns() == [4] and plan.selected == 0
}

test "a 21st line is refused" {
  var plan = written(List.filled(20, 1))
  expect plan.add(:clockwise, 2) fails Refusal.full
  expect plan == written(List.filled(20, 1))
}

test "clicks come off the front one at a time" {
  var plan = written([-2, 1])
  expect plan.take_click() == :counterclockwise and plan.turns() == [-1, 1] and plan.selected == 2
  expect plan.take_click() == :counterclockwise and plan.turns() == [1] and plan.selected == 1
  expect plan.take_click() == :clockwise and plan.turns().is_empty() and plan.selected == 0
  expect plan.take_click() is none
}

fn orrery_after(turns: [Int]) -> Attempt {
  var attempt = Attempt(Showpiece.orrery.safe().train)
  for clicks in turns { attempt.turn(clicks) }

  attempt
}

test "revising puts the log in front, rewinds the safe and keeps the selection with its line" {
  var plan = written([-4, 5]), attempt = orrery_after([99, -2])
  (before, after) = each((0, 0), (1, 3))
  plan.select(before)
  plan.revise(edit attempt)
  expect plan.turns() == [99, -2, -4, 5] and plan.selected == after
  expect attempt == orrery_after([])
  expect Set.of(plan.lines.map(line => line.id)).size == 4
}

test "revising can just fill the plan" {
  var plan = written(List.filled(18, 1)), attempt = orrery_after([1, -1])
  plan.revise(edit attempt)
  expect plan.lines.size == 20
}

const refused_logs: List<(List<Int>, Refusal)> = [
  ([1, -2, 1], :too_many_turns),
  ([100, -1], :turn_too_long(100)),
  ([1, -100], :turn_too_long(-100)),
  ([23, -2], :safe_is_open),
]

test "a refused revision changes nothing" {
  (log, reason) = refused_logs[each(0..refused_logs.size)]
  var plan = written(List.filled(18, 1)), attempt = orrery_after(log)
  var refusal: Refusal? = none
  plan.revise(edit attempt) catch e { refusal = e }
  expect refusal == reason
  expect plan == written(List.filled(18, 1)) and attempt == orrery_after(log)
}
