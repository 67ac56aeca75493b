const center = Point { x: 300.0, y: 500.0 }
const radius = 80.0

fn on_rim(degrees: F64) -> Point { center.toward(degrees, radius) }

fn clicks_along(bearings: [F64]) -> List<Int> {
  var grip = Grip(1, center, on_rim(bearings[0]), radius)
  var made = List<Int>()
  for bearing in bearings[1..] { made.push(grip.move_to(on_rim(bearing), radius)) }

  made
}

test "every 15 degrees is a click, and small moves add up" {
  expect clicks_along([0.0, 10.0, 20.0, 65.0]) == [0, 1, 3]
  expect clicks_along([0.0, -10.0, -20.0, -65.0]) == [0, -1, -3]
}

test "passing the bottom of the dial isn't a jump" {
  expect clicks_along([170.0, 190.0, 160.0]) == [1, -1]
}

test "a tremble just after a click doesn't turn the dial back" {
  expect clicks_along([0.0, 16.0, 14.0, 16.0, 2.0, -1.0]) == [1, 0, 0, 0, -1]
}

test "a hand that cuts through the middle doesn't spin the dial" {
  var grip = Grip(1, center, on_rim(90.0), radius)
  expect grip.move_to(center.toward(0.0, 0.05 * radius), radius) == 0
  expect grip.move_to(on_rim(270.0), radius) == 0
  expect grip.move_to(on_rim(290.0), radius) == 1
}
