import ./attempt { direction_of }

fn Plan.turns(self) -> List<Int> { @lines.map(line => line.turn()) }

fn written(turns: [Int]) -> Plan {
  var plan = Plan()
  for clicks in turns { plan.add(direction_of(clicks), clicks.abs()) }

  plan
}

test read_clicks {
  "1"    => 1
  "99"   => 99
  " 07 " => 7
}

expect ["0", "100", "2.5", "x", "", " ", "-3", "1e1", "1 2", "99999999999999999999"].all(
  typed => read_clicks(typed) is none
)

test "a new line goes after the selected one, or else first, and is never merged" {
  var plan = written([2, 3])
  plan.select(1)
  plan.add(:counterclockwise, 9)
  expect plan.turns() == [2, -9, 3] and plan.selected == 2
  plan.select(0)
  plan.add(:clockwise, 99)
  expect plan.turns() == [99, 2, -9, 3] and plan.selected == 1
}

test "the selection stays with its line, or goes to the one before" {
  var plan = written([1, 2, 3, 4, 5])
  plan.select(3)
  plan.change(0, :counterclockwise, 7)
  plan.delete(4)
  expect plan.turns() == [-7, 2, 3, 4] and plan.selected == 3
  plan.delete(0)
  expect plan.turns() == [2, 3, 4] and plan.selected == 2
  plan.delete(1)
  expect plan.turns() == [2, 4] and plan.selected == 1
  plan.delete(0)
  expect plan.turns() == [4] and plan.selected == 0
}

test "a 21st line is refused" {
  var plan = written(List.filled(20, 1))
  expect plan.add(:clockwise, 2) fails Refusal.full
  expect plan == written(List.filled(20, 1))
}
