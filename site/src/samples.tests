// Trains that several files' tests share.
import codec
import sha256
import ./attempt { Attempt, Direction, direction_of }
import ./plan { Plan }
import ./safe { Safe }
import ./solver
import ./train { Train, Wheel }

// The dial drives A, and A drives B. B drives both C and, by a crossed belt, D.
pub fn fork() -> Train {
  Train {
    wheels: [
      Wheel { size: 12, slack: 0 },
      Wheel { driver: 0, size: 12, slack: 3 },
      Wheel { driver: 1, size: 8, slack: 2 },
      Wheel { driver: 1, is_reversed: true, size: 12, slack: 5, pin: 4 },
    ],
  }
}

pub data Part { driver: u8, is_reversed: Bool, size: u8, slack: u8, pin: u8, position: i8 }

// Any numbers at all, from which `sketched` makes a train.
pub type Sketch = List<Part> where it.size <= 7

pub fn sketched(sketch: Sketch) -> Train {
  var wheels = List<Wheel>()
  for index, part in sketch {
    slack = Int(part.slack) % 5
    wheels.push(Wheel {
      driver: Size.of(index - 1 - Int(part.driver) % (index + 1)),
      is_reversed: part.is_reversed,
      size: [4, 6, 12][part.size % 3],
      slack,
      pin: Int(part.pin) % (slack + 1),
      position: part.position,
    })
  }

  Train { wheels }
}

// A plain model of par. It tries every click from every state, and knows none of the solver's
// shortcuts.
pub fn fewest_changes(start: Train, heading: Direction?) -> Int? {
  var waiting = Deque<(Train, Direction, Int)>()
  var seen = Set<(List<(Int, Int)>, Direction)>()
  for direction in Direction.all {
    if heading is none or heading == direction { waiting.push_back((start, direction, 0)) }
  }

  while waiting.pop_front() is some((train, direction, changes)) {
    if train.is_aligned() { return changes }
    state = train.wheels.map(wheel => (wheel.position.floor_mod(wheel.size), wheel.pin))
    if not seen.add((state, direction)) { continue }
    waiting.push_front((train.turned(direction.step), direction, changes))
    waiting.push_back((train, direction_of(-direction.step), changes + 1))
  }

  none
}

// The same search, for a player whose slips are forgiven. It gives the fewest changes with which
// play can end, from these wheels and this log. It makes both clicks of a slip on the wheels, so it
// would find any gain in slipping.
pub fn fewest_changes_with_slips(start: Train, log: [Int]) -> Int? {
  // A slip that may yet be forgiven isn't counted, so that the count never falls.
  has_slipped = log.size > 1 and log[log.size - 1].abs() == 1
  counted = max(log.size - (if has_slipped { 2 } else { 1 }), 0)
  var waiting = Deque<(Train, Int, Bool, Int)>()
  var seen = Set<(List<(Int, Int)>, Int, Bool)>()
  waiting.push_back((start, (log.last() else 0).clamp(-1, 1), has_slipped, counted))

  while waiting.pop_front() is some((train, last_step, is_slip, changes)) {
    if train.is_aligned() {
      if not is_slip { return changes }
      waiting.push_back((train, last_step, false, changes + 1))
      continue
    }

    state = train.wheels.map(wheel => (wheel.position.floor_mod(wheel.size), wheel.pin))
    if not seen.add((state, last_step, is_slip)) { continue }
    for step in [1, -1] {
      if is_slip and step == last_step {
        waiting.push_back((train.turned(step), step, false, changes + 1))
      } else {
        waiting.push_front((train.turned(step), step, not is_slip and step == -last_step, changes))
      }
    }
  }

  none
}

// The same train, with its notches cut so that these turns open it.
pub fn opened_by(train: Train, turns: [Int]) -> Train {
  var end = train
  for clicks in turns { end = end.turned(clicks) }

  wheels = List.filled_by(train.wheels.size, index => {
    Wheel {
      ..train.wheels[index],
      position: train.wheels[index].position - end.wheels[index].position,
    }
  })

  Train { wheels }
}

// A plan of these turns, with its last line selected.
pub fn written(turns: [Int]) -> Plan {
  var plan = Plan()
  for clicks in turns { plan.add(direction_of(clicks), clicks.abs()) }

  plan
}

// What any safe needs if it's to be drawn, and to be a puzzle.
pub fn expect_well_made(safe: Safe) {
  expect safe.sockets.sorted() == List.filled_by(safe.sockets.size, socket => socket)
  expect not safe.train.is_aligned()
  for index, wheel in safe.train.wheels {
    expect wheel.size is 8 | 12 | 16
    expect wheel.slack <= wheel.size - 3
    expect safe.train.wheels.count(other => other.driver == some(index)) <= 2
    match wheel.driver {
      some(driver) => expect (safe.sockets[index] - safe.sockets[driver]).abs() <= 2
      none => expect index == 0 and safe.sockets[index] % 2 == 1
    }
  }
}

// Plays the solver's plan as a player would, and returns the changes of direction that it took.
pub fn changes_to_open(train: Train) -> Int {
  plan = solver.solve(train) else panic("the safe has no plan")
  var attempt = Attempt(train)
  for clicks in plan.turns { attempt.turn(clicks) }
  expect attempt.is_open() and attempt.changes() == plan.changes
  plan.changes
}

// gathering.stet proves that any attempt can be brought to this state, by turning the dial back
// past where it began and then on to 100. So if it opens from there, it can't be jammed.
pub fn expect_unjammable(train: Train) {
  expect train.wheels.sum(wheel => wheel.slack) < 100
  _ = changes_to_open(train.turned(100))
}

// All that makes a safe the one that it is, in a form that doesn't depend on its fields' names.
pub fn blueprint(safe: Safe) -> List<Text> {
  List.filled_by(safe.sockets.size, index => {
    wheel = safe.train.wheels[index]
    driver = if wheel.driver is some(at) { "wheel {at}" } else { "the dial" }
    "socket {safe.sockets[index]}, {if wheel.is_reversed { "crossed" } else { "open" }} belt "
      + "from {driver}, pin {wheel.pin} of {wheel.slack}, notch {wheel.position} of {wheel.size}"
  })
}

pub fn digest(safes: [Safe]) -> Text {
  text = safes.map(safe => blueprint(safe).join("; ")).join("\n")
  codec.hex(sha256.sha256(text)[..8])
}
