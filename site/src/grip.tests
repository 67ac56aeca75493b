import ./layout { polar }

fn clicks_along(bearings: [F64]) -> List<Int> {
  var grip = Grip(1, polar(bearings[0], 1.0))
  var made = List<Int>()
  for bearing in bearings[1..] { made.push(grip.move_to(polar(bearing, 1.0))) }

  made
}

test "every 15 degrees is a click, and small moves add up" {
  expect clicks_along([0.0, 10.0, 20.0, 65.0]) == [0, 1, 3]
  expect clicks_along([0.0, -10.0, -20.0, -65.0]) == [0, -1, -3]
}

test "passing the bottom of the dial isn't a jump" {
  expect clicks_along([170.0, 190.0, 160.0]) == [1, -1]
}

test "a tremble just after a click doesn't turn the dial back" {
  expect clicks_along([0.0, 16.0, 14.0, 16.0, 2.0, -1.0]) == [1, 0, 0, 0, -1]
}

test "a hand that cuts through the middle doesn't spin the dial" {
  var grip = Grip(1, polar(90.0, 1.0))
  expect grip.move_to(polar(0.0, 0.05)) == 0
  expect grip.move_to(polar(270.0, 1.0)) == 0
  expect grip.move_to(polar(290.0, 1.0)) == 1
}
