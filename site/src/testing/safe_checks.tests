// What's expected of every safe, whether it's a showpiece or from the workshop.
import ../attempt { Attempt }
import ../safe { Safe }
import ../solver
import ../train { Train }

// What any safe needs if it's to be drawn, and to be a puzzle.
pub fn expect_well_made(safe: Safe) {
  expect safe.sockets.sorted() == List.filled_by(safe.sockets.size, socket => socket)
  expect not safe.train.is_aligned()
  for index, wheel in safe.train.wheels {
    expect wheel.size is 8 | 12 | 16
    expect wheel.slack <= wheel.size - 3
    expect safe.train.wheels.count(other => other.driver == some(index)) <= 2
    match wheel.driver {
      some(driver) => expect (safe.sockets[index] - safe.sockets[driver]).abs() <= 2
      none => expect index == 0 and safe.sockets[index] % 2 == 1
    }
  }
}

// Plays the solver's solution as a player would, and returns the changes of direction that it took.
pub fn changes_to_open(train: Train) -> Int {
  solution = solver.solve(train) else panic("the safe has no solution")
  var attempt = Attempt(train)
  for clicks in solution.turns { attempt.turn(clicks) }
  expect attempt.is_open() and attempt.changes() == solution.changes
  solution.changes
}

// gathering.stet proves that any attempt can be brought to this state, by turning the dial back
// past where it began and then on to 100. So if it opens from there, it can't be jammed.
pub fn expect_unjammable(train: Train) {
  expect train.wheels.sum(wheel => wheel.slack) < 100
  _ = changes_to_open(train.turned(100))
}
