import ./showpieces { Showpiece }
import ./testing/samples { Sketch, fork, opened_by, sketched }
import ./train { Wheel }

fn Attempt.log(self) -> List<Int> { @turns.map(turn => turn.clicks) }

fn started() -> Attempt { Attempt(fork().turned(1)) }

test "only a change of direction counts, and the first turn isn't one" {
  var attempt = started()
  expect attempt.changes() == 0
  attempt.turn(3)
  attempt.turn(4)
  expect attempt.changes() == 0
  attempt.turn(-2)
  attempt.turn(1)
  expect attempt.log() == [7, -2, 1] and attempt.changes() == 2
}

test "the bar stays up while one notch is out, then drops and stops the dial" {
  wheels: List<Wheel> = [
    Wheel { size: 8, slack: 0, position: -2 },
    Wheel { driver: 0, size: 12, slack: 9, position: -1 },
  ]

  var attempt = Attempt(Train { wheels })
  attempt.turn(2)
  expect attempt.train.wheels[0].is_aligned() and not attempt.is_open()
  attempt.turn(20)
  expect attempt.is_open() and attempt.log() == [10]
  attempt.turn(-1)
  attempt.undo_click()
  attempt.undo_turn()
  expect attempt.is_open() and attempt.log() == [10]
}

// Few random trains can be opened at all, so these are cut to open on the way, if not before.
test "long turns end just where their single clicks do" (
  sketch: Sketch,
  opening: i8,
  turns: List<i8>,
) {
  var whole = Attempt(opened_by(sketched(sketch), [opening]))
  var singly = copy whole
  for clicks in turns {
    whole.turn(clicks)
    for _ in 0..Int(clicks).abs() { singly.click(direction_of(clicks)) }
    expect whole == singly
  }
}

test "a turn of many laps stops at the first opening, and not before" {
  wheels: List<Wheel> = [
    Wheel { size: 16, slack: 0, position: 1 },
    Wheel { driver: 0, size: 12, slack: 4, position: 5 },
  ]

  var attempt = Attempt(Train { wheels })
  attempt.turn(1000)
  expect attempt.is_open() and attempt.log() == [47]
  expect attempt.train.wheels.map(wheel => wheel.position) == [48, 48]
}

test "undoing a click isn't the same as turning back" {
  var attempt = started()
  attempt.turn(9)
  attempt.undo_click()
  expect attempt.log() == [8] and attempt.train == started().train.turned(8)
}

test "undoing a turn gives back its change of direction" {
  var attempt = started()
  attempt.turn(9)
  attempt.turn(-4)
  attempt.undo_turn()
  expect attempt.changes() == 0 and attempt.train == started().train.turned(9)
}

test "undoing retraces every step that wasn't forgiven" (sketch: Sketch, clicks: List<Direction>) {
  var attempt = Attempt(sketched(sketch))
  var earlier = List<Attempt>()
  for direction in clicks {
    earlier.push(attempt)
    attempt.click(direction)
    if attempt.is_open() { return }

    // A forgiven slip leaves the attempt as it was two clicks ago.
    if attempt.turns.size < earlier[earlier.size - 1].turns.size {
      expect attempt == earlier[earlier.size - 2]
      earlier.truncate(earlier.size - 2)
    }
  }

  for expected in earlier.reversed() {
    attempt.undo_click()
    expect attempt == expected
  }
}

// Turns as they're made, and the log that they leave.
const slips: List<(List<Int>, List<Int>)> = [
  ([3, -1], [3, -1]),
  ([3, -1, 1], [3]),
  ([-3, 1, -4], [-6]),
  ([7, -4, 1, -3], [7, -6]),
  ([1, -1, 1, -1, 1], [1]),
  ([-1, 1, -1], [-1]),
  ([-1, 5], [-1, 5]),
  ([3, -2, 4], [3, -2, 4]),
  ([3, -1, -1, 1], [3, -2, 1]),
]

test "one click back is forgiven by the next, but a first click or a longer turn isn't" {
  (made, log) = slips[each(0..slips.size)]
  var train = Showpiece.queens_vault.safe().train
  var attempt = Attempt(train)
  for clicks in made {
    attempt.turn(clicks)
    train = train.turned(clicks)
  }

  expect attempt.log() == log and attempt.changes() == log.size - 1 and attempt.train == train
}

test "a forgiven slip leaves no trace, even on wheels that have no slack" (
  sketch: Sketch,
  turns: List<i8>,
) {
  var attempt = Attempt(sketched(sketch))
  for clicks in turns { attempt.turn(Int(clicks) % 8) }
  heading = attempt.heading() else return
  if attempt.slip() is not none { return }
  slipped = attempt.turned(-heading.step)
  expect slipped.turned(heading.step) == if slipped.is_open() { slipped } else { attempt }
}
