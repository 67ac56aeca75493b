import ./testing/par_models { fewest_changes }
import ./testing/samples { Sketch, opened_by, sketched }
import ./train { Wheel }

fn pair(near: Int, far: Int) -> Train {
  Train {
    wheels: [
      Wheel { size: 12, slack: 0, position: near },
      Wheel { driver: 0, size: 12, slack: 4, position: far },
    ],
  }
}

test "the far wheel is set first, and the near one on the way back" {
  expect solve(pair(-6, -3)) == Solution { turns: [7, -1], changes: 1 }
}

test "carrying on the same way is free, and setting off the other way isn't" {
  expect solve(pair(-7, -3), heading: :clockwise) == Solution { turns: [7], changes: 0 }
  expect solve(pair(-7, -3), heading: :counterclockwise) == Solution { turns: [7], changes: 1 }
}

test "notches that are further apart than the slack allows have no solution" {
  expect solve(pair(6, 0)) is none
}

fn expect_a_best_plan(start: Train, heading: Direction?) {
  solution = solve(start, heading: heading)
  expect solution?.changes == fewest_changes(start, heading)
  if solution is some(found) {
    var train = start
    for clicks in found.turns { train = train.turned(clicks) }
    expect train.is_aligned()
  }
}

test "any train gets a best solution, if it has one" (sketch: Sketch, heading: Direction?) {
  expect_a_best_plan(sketched(sketch), heading)
}

// Few random trains can be opened at all, so these are cut to fit a run of shrinking swings.
test "a train that takes many turns gets a best solution" (
  sketch: Sketch,
  first: i8,
  swings: [u8; 6],
  heading: Direction?,
) {
  var turns: List<Int> = [first]
  for length in swings.map(swing => 1 + Int(swing) % 14).sorted().reversed() {
    turns.push(-direction_of(turns[turns.size - 1]).step * length)
  }

  expect_a_best_plan(opened_by(sketched(sketch), turns), heading)
}
