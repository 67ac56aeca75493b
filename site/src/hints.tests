import ./choice { Choice }
import ./testing/par_models { fewest_changes_with_slips }

test "following hints from anywhere opens the safe, in just the changes promised" (
  choice: Choice,
  fumbles: List<i8>,
) {
  var attempt = Attempt(choice.safe().train)
  for clicks in fumbles { attempt.turn(Int(clicks) % 20) }
  first = hint_for(attempt) else {
    expect attempt.is_open()
    return
  }

  for _ in 0..=attempt.train.wheels.size { attempt.turn(hint_for(attempt)?.clicks else 0) }
  expect attempt.is_open() and attempt.changes() == first.best_total
}

test "just after a slip, hints lead to the fewest changes that are still possible" (
  choice: Choice,
  first: i8,
  fumbles: List<i8>,
) {
  var attempt = Attempt(choice.safe().train).turned(Int(first) % 20)
  for clicks in fumbles { attempt.turn(Int(clicks) % 4) }
  attempt.turn(-(attempt.heading()?.step else 0))
  if attempt.is_open() { return }
  fewest = fewest_changes_with_slips(attempt.train, attempt.turns.map(turn => turn.clicks))

  for _ in 0..=attempt.train.wheels.size {
    hint = hint_for(attempt) else break
    expect hint.best_total == fewest
    attempt.turn(hint.clicks)
  }

  expect attempt.is_open() and attempt.changes() == fewest
}
