import ./testing/digests { blueprint, digest }
import ./testing/par_models { fewest_changes, fewest_changes_with_slips }
import ./testing/safe_checks { changes_to_open, expect_unjammable, expect_well_made }

test "every serial number makes a sound safe, with as many wheels as its first digit" {
  set_time_limit(5m)
  for serial in 3000..=7999 {
    safe = make(serial)
    expect_well_made(safe)
    expect safe.train.wheels.size == serial / 1000
  }
}

test "a numbered safe's par can't be beaten, and no fumbling can jam it" (
  serial: Serial,
  turns: List<i8>,
) {
  var train = make(serial).train
  expect solver.solve(train)?.changes == fewest_changes(train, none)
  expect solver.solve(train)?.changes == fewest_changes_with_slips(train, [])
  for clicks in turns { train = train.turned(Int(clicks) % 25) }
  expect solver.solve(train) is not none
}

test "all 5,000 safes open at par and in no fewer changes, and none can be jammed" {
  set_time_limit(5m)
  first = 3000 + 250 * each(0..20)
  for serial in first..first + 250 {
    train = make(serial).train
    expect (serial, fewest_changes(train, none)) == (serial, some(changes_to_open(train)))
    expect_unjammable(train)
  }
}

// People have shared these numbers, and their bests are saved under them. So if a digest differs,
// mend the code and not the digest. The solver and std's random numbers shape a safe too.
const digests_as_published = [
  "4e34517dceddb625",
  "18a278222d3cf04c",
  "c3a88a8df5a61ca8",
  "c6224fa554784f09",
  "12b77d034f9e0589",
]

test "all 5,000 safes are the ones that were first published" {
  set_time_limit(5m)
  wheel_count = each(3..=7)
  safes = List.filled_by(1000, lot => make(wheel_count * 1000 + lot))
  expect digest(safes) == digests_as_published[wheel_count - 3]
}

test "the first safe is as it was published, part by part" {
  expect blueprint(make(3000)) == [
    "socket 1, open belt from the dial, pin 0 of 0, notch 101 of 12",
    "socket 2, crossed belt from wheel 0, pin 3 of 6, notch -99 of 12",
    "socket 0, open belt from wheel 1, pin 1 of 4, notch -99 of 8",
  ]
}
