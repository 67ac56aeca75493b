// Finds a way to open a safe with the fewest changes of direction. It sets par, and gives hints.
//
// A turn that swings past the start of the one before it wipes that one out, so a best solution can
// always be made of swings that shrink after the first. A wheel that one of those leaves still is
// then out of reach for good, and has to be aligned already. That leaves very little to search.
import ./attempt { Direction, direction_of }
import ./forecast
import ./train { Train }

pub data Solution { turns: List<Int>, changes: Int }

// `heading` is the way that the dial last went, since carrying on that way is free.
pub fn solve(train: Train, heading: Direction? = none) -> Solution? {
  if train.is_aligned() { return Solution { turns: [], changes: 0 } }

  var solutions = List<Solution>()
  for opening in Direction.all {
    turns = search(train, opening) else continue
    is_a_change = heading is not none and heading != opening
    solutions.push(Solution { changes: turns.size - (if is_a_change { 0 } else { 1 }), turns })
  }

  // Preferring fewer turns means that hints, followed one after another, always come to an end.
  solutions.min_by(solution => (solution.changes, solution.turns.size, solution.turns[0].abs()))
}

data Route { train: Train, turns: List<Int> }

fn search(start: Train, opening: Direction) -> List<Int>? {
  longest_swing = forecast.longest_slack(start)
  var routes = Deque<Route>()
  var seen = Set<List<Int>>()
  for length in 1..=longest_swing + common_lap(start) {
    clicks = length * opening.step
    routes.push_back(Route { train: start.turned(clicks), turns: [clicks] })
  }

  while routes.pop_front() is some(route) {
    if route.train.is_aligned() { return route.turns }
    if not seen.add(fingerprint(route)) { continue }

    back = -direction_of(route.turns[route.turns.size - 1]).step
    for length in 1..=longest_swing {
      train = route.train.turned(length * back)
      if strands_a_wheel(route.train, train) { continue }
      routes.push_back(Route { train, turns: route.turns + [length * back] })
    }
  }

  none
}

// Once every wheel is gathered, the whole train repeats itself after this many clicks.
fn common_lap(train: Train) -> Int {
  var lap = 1
  for wheel in train.wheels { lap = lap / lap.gcd(wheel.size) * wheel.size }

  lap
}

fn strands_a_wheel(before: Train, after: Train) -> Bool {
  any index, wheel in after.wheels {
    wheel.position == before.wheels[index].position and not wheel.is_aligned()
  }
}

// Routes with the same fingerprint differ only by whole laps, and turn the same way next.
fn fingerprint(route: Route) -> List<Int> {
  var marks: List<Int> = [route.turns.size % 2]
  for wheel in route.train.wheels {
    marks.extend([wheel.position.floor_mod(wheel.size), wheel.pin])
  }

  marks
}
