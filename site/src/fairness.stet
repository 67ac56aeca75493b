// The proof that forgiving a slip gives nothing away. The page runs none of this.
import ./attempt { Attempt, Turn }
import ./laws { is_lined_up, is_turn }
import ./train { Train }

// Go back on a turn by one click, and then click the earlier way again. Unless the first of those
// opened the safe, or itself forgave a slip, the wheels, the pins and the log are just as they
// were.
pub proof fn a_forgiven_slip_leaves_no_trace(
  steady: Attempt,
  step: Int,
  slipped: Attempt,
  end: Attempt,
) {
  require steady.turns.last() is some(last)
    and ((step == 1 and last.clicks > 0) or (step == -1 and last.clicks < 0))
  require steady.turns.size == 1 or steady.turns[steady.turns.size - 1].clicks != step
  require slipped.comes_of(steady, -step) and not is_lined_up(slipped.train)
  require end.comes_of(slipped, step)

  claim slipped.changes() == steady.changes() + 1
  claim end == steady

  spec turn = steady.turns[steady.turns.size - 1]
  laws.a_slip_comes_back(turn.before, turn.clicks, steady.train, step, slipped.train, end.train)
}

// These turns, made on the bare wheels with nothing forgiven, lead from `start` to `end`.
spec fn leads_to(start: Train, turns: [Turn], end: Train) -> Bool {
  last = turns.last() else return end == start
  turns[0].before == start
    and (every at in 1..turns.size {
      is_turn(turns[at - 1].before, turns[at - 1].clicks, turns[at].before)
    })
    and is_turn(last.before, last.clicks, end)
}

// If the bare wheels can't be lined up in fewer changes than par, no attempt is open in fewer,
// whatever it's been forgiven.
pub proof fn par_cannot_be_beaten(attempt: Attempt, par: Int) {
  require every turns: List<Turn> {
    every end: Train {
      if leads_to(attempt.start(), turns, end) and is_lined_up(end) {
        max(turns.size - 1, 0) >= par
      }
    }
  }

  claim if attempt.is_open() { attempt.changes() >= par }

  // The log leads to the same wheels without the clicks that it's been forgiven.
  prove leads_to(attempt.start(), attempt.turns, attempt.train)
}
