// Plain models of par. They check the solver, so they must stay apart from it.
import ../attempt { Direction, direction_of }
import ../train { Train }

// Tries every click from every state, and knows none of the solver's shortcuts.
pub fn fewest_changes(start: Train, heading: Direction?) -> Int? {
  var waiting = Deque<(Train, Direction, Int)>()
  var seen = Set<(List<(Int, Int)>, Direction)>()
  for direction in Direction.all {
    if heading is none or heading == direction { waiting.push_back((start, direction, 0)) }
  }

  while waiting.pop_front() is some((train, direction, changes)) {
    if train.is_aligned() { return changes }
    state = train.wheels.map(wheel => (wheel.position.floor_mod(wheel.size), wheel.pin))
    if not seen.add((state, direction)) { continue }
    waiting.push_front((train.turned(direction.step), direction, changes))
    waiting.push_back((train, direction_of(-direction.step), changes + 1))
  }

  none
}

// The same search, for a player whose slips are forgiven. It gives the fewest changes with which
// play can end, from these wheels and this log. It makes both clicks of a slip on the wheels, so it
// would find any gain in slipping.
pub fn fewest_changes_with_slips(start: Train, log: [Int]) -> Int? {
  // A slip that may yet be forgiven isn't counted, so that the count never falls.
  has_slipped = log.size > 1 and log[log.size - 1].abs() == 1
  counted = max(log.size - (if has_slipped { 2 } else { 1 }), 0)
  var waiting = Deque<(Train, Int, Bool, Int)>()
  var seen = Set<(List<(Int, Int)>, Int, Bool)>()
  waiting.push_back((start, (log.last() else 0).clamp(-1, 1), has_slipped, counted))

  while waiting.pop_front() is some((train, last_step, is_slip, changes)) {
    if train.is_aligned() {
      if not is_slip { return changes }
      waiting.push_back((train, last_step, false, changes + 1))
      continue
    }

    state = train.wheels.map(wheel => (wheel.position.floor_mod(wheel.size), wheel.pin))
    if not seen.add((state, last_step, is_slip)) { continue }
    for step in [1, -1] {
      if is_slip and step == last_step {
        waiting.push_back((train.turned(step), step, false, changes + 1))
      } else {
        waiting.push_front((train.turned(step), step, not is_slip and step == -last_step, changes))
      }
    }
  }

  none
}
