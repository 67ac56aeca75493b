import ./showpieces { Showpiece }
import ./solver
import ./testing/samples { fork }
import ./workshop { Serial }

test "the rows go from the most slack to the least" {
  expect Chart(fork()).rows.map(row => row.index) == [3, 2, 1, 0]
}

test "a pointer means the column under it, unless a landing in its own row is near" {
  chart = Chart(fork())
  near_13 = chart.percent(14) / 100.0
  expect chart.turn_at(near_13, 0.3, 0.0) == 14
  expect chart.turn_at(near_13, 0.3, 0.02) == 13
  expect chart.turn_at(near_13, 0.9, 0.02) == 14
  expect chart.turn_at(-0.5, -0.5, 0.0) == -30 and chart.turn_at(1.0, 1.0, 0.0) == 30
}

fn expect_best_plan_on_chart(train: Train) {
  solution = solver.solve(train) else panic("the safe has no solution")
  expect solution.turns.all(clicks => clicks.abs() <= Chart(train).span)
}

test "a best solution fits on the chart" (serial: Serial, showpiece: Showpiece) {
  expect_best_plan_on_chart(showpiece.safe().train)
  expect_best_plan_on_chart(workshop.make(serial).train)
}
