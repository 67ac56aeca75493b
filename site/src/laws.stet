// The laws of the clockwork, and the proof that a long turn is the same as its single clicks.
// The page runs none of this.
import ./train { Train, Wheel }

pub spec fn travel(before: [Wheel], after: [Wheel], index: Int) -> Int {
  after[index].position - before[index].position
}

// How far a wheel's pin is carried round, while the dial turns by `clicks`.
pub spec fn pin_travel(before: [Wheel], clicks: Int, after: [Wheel], index: Int) -> Int {
  driver_travel = match before[index].driver {
    some(driver) => travel(before, after, driver)
    none => clicks
  }

  if before[index].is_reversed { -driver_travel } else { driver_travel }
}

pub spec fn is_built_alike(a: Wheel, b: Wheel) -> Bool {
  a.driver == b.driver
    and a.is_reversed == b.is_reversed
    and a.size == b.size
    and a.slack == b.slack
}

// Each click of the pin either takes up slack or moves the wheel. The wheel only moves the way that
// the pin is going, and only with the pin against that end of the slot.
pub spec fn obeys_pin(before: [Wheel], clicks: Int, after: [Wheel], index: Int) -> Bool {
  was = before[index]
  now = after[index]
  moved = travel(before, after, index)
  push = pin_travel(before, clicks, after, index)

  is_built_alike(was, now)
    and push == now.pin - was.pin + moved
    and (if moved > 0 { push >= moved and now.pin == now.slack })
    and (if moved < 0 { push <= moved and now.pin == 0 })
}

pub spec fn is_turn(before: Train, clicks: Int, after: Train) -> Bool {
  after.wheels.size == before.wheels.size and every index in 0..before.wheels.size {
    obeys_pin(before.wheels, clicks, after.wheels, index)
  }
}

spec fn go_the_same_way(a: Int, b: Int) -> Bool { (a >= 0 and b >= 0) or (a <= 0 and b <= 0) }

// The law leaves no choice about where a turn ends.
pub proof fn has_one_outcome(start: Train, clicks: Int, one: Train, other: Train) {
  require is_turn(start, clicks, one) and is_turn(start, clicks, other)
  claim one == other

  prove every index in 0..start.wheels.size { one.wheels[index] == other.wheels[index] }
}

// Two turns in the same direction add up to one.
pub proof fn turns_add_up(start: Train, first: Int, middle: Train, second: Int, end: Train) {
  require is_turn(start, first, middle) and is_turn(middle, second, end)
  require go_the_same_way(first, second)
  claim is_turn(start, first + second, end)

  // By induction from the dial outward, no wheel turns back between the two.
  prove every index in 0..start.wheels.size {
    go_the_same_way(
      travel(start.wheels, middle.wheels, index),
      travel(middle.wheels, end.wheels, index),
    )
  }
}

// A turn can be split in two: from partway along it, the rest leads to the same end.
pub proof fn turns_split(start: Train, first: Int, middle: Train, second: Int, end: Train) {
  require is_turn(start, first, middle) and is_turn(start, first + second, end)
  require go_the_same_way(first, second)
  claim is_turn(middle, second, end)

  prove every index in 0..start.wheels.size {
    go_the_same_way(
      travel(start.wheels, middle.wheels, index),
      travel(middle.wheels, end.wheels, index),
    ) and obeys_pin(middle.wheels, second, end.wheels, index)
  }
}

// After any turn, one click back and one click on leave every wheel and pin where the turn did.
pub proof fn a_slip_comes_back(
  start: Train,
  clicks: Int,
  steady: Train,
  step: Int,
  slipped: Train,
  end: Train,
) {
  require (step == 1 and clicks > 0) or (step == -1 and clicks < 0)
  require is_turn(start, clicks, steady)
  require is_turn(steady, -step, slipped) and is_turn(slipped, step, end)
  claim end == steady

  // By induction from the dial outward, a slip only moves a wheel one click back along its turn.
  prove every index in 0..start.wheels.size {
    turned = travel(start.wheels, steady.wheels, index)
    slip = travel(steady.wheels, slipped.wheels, index)
    (slip == 0 or (slip == -1 and turned > 0) or (slip == 1 and turned < 0))
      and end.wheels[index] == steady.wheels[index]
  }
}

// Every notch is a whole number of laps from the bar.
pub spec fn is_lined_up(train: Train) -> Bool {
  every wheel in train.wheels { wheel.position % wheel.size == 0 }
}

// Wherever this turn might have been stopped short, some notch would be out of line.
pub spec fn passes_no_opening(start: Train, clicks: Int) -> Bool {
  every part: Int {
    every stopped: Train {
      if (0 <= part < clicks or clicks < part <= 0) and is_turn(start, part, stopped) {
        not is_lined_up(stopped)
      }
    }
  }
}

// A turn that has passed no opening, and isn't at one, can go on by a click.
pub proof fn may_go_on(start: Train, clicks: Int, end: Train, step: Int) {
  require passes_no_opening(start, clicks) and is_turn(start, clicks, end) and not is_lined_up(end)
  require (step == 1 or step == -1) and go_the_same_way(clicks, step)
  claim passes_no_opening(start, clicks + step)

  prove every stopped: Train {
    if is_turn(start, clicks, stopped) { stopped == end }
  } by {
    if is_turn(start, clicks, stopped) { has_one_outcome(start, clicks, stopped, end) }
  }
}

fn clicked_singly(start: Train, step: Int, count: Size) -> Train {
  require step == 1 or step == -1
  claim is_turn(start, step * count, result)

  var train = start
  for made in 0..count {
    // The clicks so far amount to one turn.
    invariant is_turn(start, step * made, train)

    next = train.turned(step)
    proof turns_add_up(start, step * made, train, step, next)
    train = next
  }

  train
}

pub proof fn a_long_turn_is_its_clicks(start: Train, count: Size) {
  claim start.turned(count) == clicked_singly(start, 1, count)
  claim start.turned(-count) == clicked_singly(start, -1, count)

  has_one_outcome(start, count, start.turned(count), clicked_singly(start, 1, count))
  has_one_outcome(start, -count, start.turned(-count), clicked_singly(start, -1, count))
}
