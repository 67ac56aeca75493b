// The proof that a long turn wipes out any fumbling, so that a safe can't be jammed.
// The page runs none of this.
import ./attempt { Attempt }
import ./laws { is_built_alike, is_turn, pin_travel, travel }
import ./train { Train, Wheel }

spec fn slack_from(wheels: [Wheel], index: Int) -> Int { wheels[index..].sum(wheel => wheel.slack) }

// However the dial came to be `dial` clicks from its start, each pin has gone as far as its driver.
spec fn has_not_slipped(start: Train, dial: Int, now: Train) -> Bool {
  now.wheels.size == start.wheels.size and every index in 0..start.wheels.size {
    is_built_alike(start.wheels[index], now.wheels[index])
      and pin_travel(start.wheels, dial, now.wheels, index)
        == now.wheels[index].pin - start.wheels[index].pin + travel(start.wheels, now.wheels, index)
  }
}

// The train as it was after the first `count` turns.
spec fn after_turns(attempt: Attempt, count: Int) -> Train {
  if count < attempt.turns.size { attempt.turns[count].before } else { attempt.train }
}

proof fn belts_never_slip(attempt: Attempt, count: Size) {
  require count <= attempt.turns.size
  claim has_not_slipped(
    attempt.start(),
    attempt.turns[..count].sum(turn => turn.clicks),
    after_turns(attempt, count),
  )
  decreases count

  if count > 0 { belts_never_slip(attempt, count - 1) }
}

// Both turns push this wheel the same way, with enough to spare for the wheels after it.
proof fn gathers(
  start: Train,
  fumbled: Train,
  dial: Int,
  goal: Int,
  one: Train,
  other: Train,
  index: Size,
) {
  require has_not_slipped(start, dial, fumbled) and index < start.wheels.size
  require is_turn(start, goal, one) and is_turn(fumbled, goal - dial, other)
  require min(goal, goal - dial) > slack_from(start.wheels, 0)

  spec spare = slack_from(start.wheels, index + 1)
  spec first = travel(start.wheels, one.wheels, index)
  spec second = travel(fumbled.wheels, other.wheels, index)
  claim one.wheels[index] == other.wheels[index]
  claim min(first, second) > spare or max(first, second) < -spare

  decreases index

  if start.wheels[index].driver is some(driver) {
    gathers(start, fumbled, dial, goal, one, other, driver)
  }
}

// Take any attempt, and turn its dial clockwise to `goal`, by more than all the slack together. The
// wheels are then just as if that had been the only turn. The tests find a solution from there.
pub proof fn a_long_turn_forgets_the_past(
  attempt: Attempt,
  goal: Int,
  fresh: Train,
  recovered: Train,
) {
  spec start = attempt.start()
  spec dial = attempt.turns.sum(turn => turn.clicks)

  require is_turn(start, goal, fresh) and is_turn(attempt.train, goal - dial, recovered)
  require min(goal, goal - dial) > slack_from(start.wheels, 0)

  claim recovered == fresh

  belts_never_slip(attempt, attempt.turns.size)
  prove every index in 0..start.wheels.size { fresh.wheels[index] == recovered.wheels[index] } by {
    gathers(start, attempt.train, dial, goal, fresh, recovered, index)
  }
}
