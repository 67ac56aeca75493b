import ./testing/samples { Sketch, fork, sketched }

test "slack adds up along a branch, and a crossed belt swaps a slot's ends" {
  expect outlooks(fork()) == [
    Outlook {},
    Outlook { rest_to: 3 },
    Outlook { rest_to: 5 },
    Outlook { rest_from: -1, rest_to: 7, is_contrary: true },
  ]
}

test "an aligned wheel lands all through its rest, and then once a lap" {
  expect landings(fork().wheels[2], outlooks(fork())[2], 14) == [-8, 0, 1, 2, 3, 4, 5, 13]
}

test "the landings are the turns that really align the wheel" (sketch: Sketch) {
  train = sketched(sketch)
  for index in 0..train.wheels.size {
    marked = landings(train.wheels[index], outlooks(train)[index], 20)
    for clicks in -20..=20 {
      expect marked.has(clicks) == train.turned(clicks).wheels[index].is_aligned()
    }
  }
}
