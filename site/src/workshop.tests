import ./samples { expect_well_made, fewest_changes }

test "every serial number makes a sound safe, with as many wheels as its first digit" {
  set_time_limit(5m)
  for serial in 3000..=7999 {
    safe = make(serial)
    expect_well_made(safe)
    expect safe.train.wheels.size == serial / 1000
  }
}

test "a numbered safe's par can't be beaten, and no fumbling can jam it" (
  serial: Serial,
  turns: List<i8>,
) {
  var train = make(serial).train
  expect solver.solve(train)?.changes == fewest_changes(train, none)
  for clicks in turns { train = train.turned(Int(clicks) % 25) }
  expect solver.solve(train) is not none
}

test "a serial number always makes the same safe" {
  expect make(5123) == make(5123) and make(5123) != make(5124)
}
