import ./testing/samples { fork, opened_by }

fn lengths(before: Train, clicks: Int) -> List<F64> {
  notes_for(before, before.turned(clicks)).map(note => note.seconds)
}

test "only the wheels that move are heard, and one that lands rings on" {
  expect lengths(fork(), 4) == [0.025, 0.1, 0.1]
  expect lengths(fork().turned(-1), 1) == [0.025, 0.8]
}

test "the bar's thud is heard only when the safe opens" {
  train = opened_by(fork(), [9])
  expect notes_for(train, train.turned(9)).has(thud)
  expect not notes_for(train, train.turned(8)).has(thud)
}
