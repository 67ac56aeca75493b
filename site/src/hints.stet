// A hint is the next turn of a best solution. It counts down as the player follows it.
import ./attempt { Attempt }
import ./solver

// `best_total` is the fewest changes of direction with which this attempt can still end.
pub data Hint { clicks: Int, best_total: Int }

pub fn hint_for(attempt: Attempt) -> Hint? {
  // A slip can be taken back for nothing, so the best solution is the one from before it.
  slipped = attempt.slip()?.step else 0
  steady = attempt.turned(-slipped)
  solution = try solver.solve(steady.train, heading: steady.heading())
  Hint {
    clicks: (try solution.turns.first()) - slipped,
    best_total: steady.changes() + solution.changes,
  }
}

// What's left of the hint after a turn. That's none once it's been followed, overshot or ignored.
pub fn Hint.after(self, turn: Int) -> Hint? {
  claim (result is not none) == (turn * @clicks >= 0 and turn.abs() < @clicks.abs())
  claim if result is some(rest) {
    turn + rest.clicks == @clicks and rest.best_total == @best_total
  }

  if not (0 <= turn < @clicks or @clicks < turn <= 0) { return none }
  Hint { ..self, clicks: @clicks - turn }
}
