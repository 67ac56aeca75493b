// The proof that what a plan says is what happens. The page runs none of this.
import ./attempt { Attempt }
import ./laws { is_lined_up, is_turn, passes_no_opening }
import ./plan { Line, is_a_click_shorter }
import ./readings { is_rehearsal, reading }

// A reading tells of the line's own clicks, and names the first of them that opens the safe.
pub proof fn a_reading_is_true(before: Attempt, line: Line, after: Attempt) {
  require after.comes_of(before, line.turn())
  claim match reading(before, after) {
    :never_reached => is_lined_up(before.train) and after == before
    :leaves(train, changes) => train == after.train
      and changes == after.changes()
      and is_turn(before.train, line.turn(), train)
      and passes_no_opening(before.train, line.turn())
      and not is_lined_up(train)
    :opens(click, changes) => 1 <= click <= line.clicks
      and changes == after.changes()
      and is_turn(before.train, click * line.direction.step, after.train)
      and passes_no_opening(before.train, click * line.direction.step)
      and is_lined_up(after.train)
  }
}

// Two turns can't stop at different clicks, since the longer would pass the other's opening.
proof fn a_turn_has_one_end(start: Attempt, clicks: Int, one: Attempt, other: Attempt) {
  require one.comes_of(start, clicks) and other.comes_of(start, clicks)
  claim one == other

  prove one.clicks_since(start) == other.clicks_since(start)

  if one.clicks_since(start) != 0 {
    laws.has_one_outcome(start.train, one.clicks_since(start), one.train, other.train)
  }
}

// One click, and then the rest of the turn, is the whole turn.
proof fn the_rest_completes_a_turn(
  start: Attempt,
  clicks: Int,
  step: Int,
  next: Attempt,
  end: Attempt,
  promised: Attempt,
) {
  require (step == 1 and clicks > 0) or (step == -1 and clicks < 0)
  require next.comes_of(start, step) and end.comes_of(next, clicks - step)
  require promised.comes_of(start, clicks)
  claim end == promised

  if next.clicks_since(start) != 0 and end.clicks_since(next) != 0 {
    laws.turns_add_up(start.train, step, next.train, end.clicks_since(next), end.train)
  }

  if next.clicks_since(start) != 0 {
    laws.turns_split(
      start.train,
      step,
      next.train,
      promised.clicks_since(start) - step,
      promised.train,
    )
    prove end.clicks_since(start) == promised.clicks_since(start)
    laws.has_one_outcome(start.train, end.clicks_since(start), end.train, promised.train)
  }
}

// Take a click off the plan and make it. Each line that's left still ends with the same wheels and
// the same log, and if that click finished its line, the safe is now just as that line said. So it
// makes no difference where a run is stopped.
pub proof fn a_click_keeps_the_promise(
  attempt: Attempt,
  lines: [Line],
  promised: [Attempt],
  next: Attempt,
  rest: [Line],
  stages: [Attempt],
) {
  require is_rehearsal(promised, attempt, lines) and is_a_click_shorter(rest, lines)
  require next.comes_of(attempt, lines[0].direction.step) and is_rehearsal(stages, next, rest)

  spec finished = lines.size - rest.size
  claim if finished == 1 { next == promised[1] }
  claim every at in 1..stages.size { stages[at] == promised[at + finished] }

  if finished == 1 {
    a_turn_has_one_end(attempt, lines[0].turn(), next, promised[1])
  } else {
    the_rest_completes_a_turn(
      attempt,
      lines[0].turn(),
      lines[0].direction.step,
      next,
      stages[1],
      promised[1],
    )
  }

  prove every at in 1 - finished..stages.size { stages[at] == promised[at + finished] } by {
    if at > 1 - finished {
      a_turn_has_one_end(stages[at - 1], rest[at - 1].turn(), stages[at], promised[at + finished])
    }
  }
}
