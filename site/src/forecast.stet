// What the next turn will do to each wheel. Seen from the dial, all the slots between it and a
// wheel act as one long slot, so a wheel's future comes down to three numbers.
import ./laws
import ./train { Train, Wheel }

// The wheel stays still for a turn of `rest_from` to `rest_to` clicks, and follows any further.
pub data Outlook { rest_from: Int = 0, rest_to: Int = 0, is_contrary: Bool = false }
  where rest_from <= 0 <= rest_to

// The free travel that the dial has to cross, after a change of direction, to reach the wheel.
pub fn Outlook.total_slack(self) -> Int { @rest_to - @rest_from }

pub fn Outlook.travel(self, clicks: Int) -> Int {
  beyond = clicks - clicks.clamp(@rest_from, @rest_to)
  if @is_contrary { -beyond } else { beyond }
}

pub fn outlooks(train: Train) -> List<Outlook> {
  claim result.size == train.wheels.size
  claim every index in 0..result.size { follows_driver(train, result, index) }

  var found = List<Outlook>()
  for wheel in train.wheels {
    driver = if wheel.driver is some(at) { found[at] } else { Outlook {} }
    is_contrary = driver.is_contrary != wheel.is_reversed
    room_clockwise = if is_contrary { wheel.pin } else { wheel.slack - wheel.pin }
    found.push(Outlook {
      rest_from: driver.rest_from - (wheel.slack - room_clockwise),
      rest_to: driver.rest_to + room_clockwise,
      is_contrary,
    })
  }

  found
}

// A turn that's any longer than this moves every wheel.
pub fn longest_slack(train: Train) -> Int {
  outlooks(train).map(outlook => outlook.total_slack()).max() else 0
}

// The turns of up to `span` clicks, either way, that leave a wheel's notch under the bar.
pub fn landings(wheel: Wheel, outlook: Outlook, span: Size) -> List<Int> {
  claim every clicks: Int {
    result.has(clicks) == (-span <= clicks <= span and lands(wheel, outlook, clicks))
  }

  var found = List<Int>()
  for clicks in -span..=span {
    invariant every tried: Int {
      found.has(tried) == (-span <= tried < clicks and lands(wheel, outlook, tried))
    }

    if (wheel.position + outlook.travel(clicks)).floor_mod(wheel.size) == 0 { found.push(clicks) }
  }

  found
}

spec fn lands(wheel: Wheel, outlook: Outlook, clicks: Int) -> Bool {
  (wheel.position + foretold(outlook, clicks)).floor_mod(wheel.size) == 0
}

// A wheel's outlook is its driver's, widened by the room on each side of its own pin.
spec fn follows_driver(train: Train, found: [Outlook], index: Int) -> Bool {
  wheel = train.wheels[index]
  own = found[index]
  driver = if wheel.driver is some(at) { found[at] } else { Outlook {} }
  own.is_contrary == (driver.is_contrary != wheel.is_reversed)
    and own.rest_to - own.rest_from == driver.rest_to - driver.rest_from + wheel.slack
    and own.rest_to
      == driver.rest_to + (if own.is_contrary { wheel.pin } else { wheel.slack - wheel.pin })
}

proof fn comes_true(before: Train, clicks: Int, after: Train, found: [Outlook], index: Size) {
  require laws.is_turn(before, clicks, after)
  require index < found.size == before.wheels.size
  require every at in 0..found.size { follows_driver(before, found, at) }
  claim laws.travel(before.wheels, after.wheels, index) == foretold(found[index], clicks)
  decreases index

  if before.wheels[index].driver is some(driver) {
    comes_true(before, clicks, after, found, driver)
  }
}

spec fn foretold(outlook: Outlook, clicks: Int) -> Int {
  beyond = max(clicks - outlook.rest_to, 0) + min(clicks - outlook.rest_from, 0)
  if outlook.is_contrary { -beyond } else { beyond }
}

pub proof fn the_forecast_comes_true(before: Train, clicks: Int, after: Train, index: Size) {
  require laws.is_turn(before, clicks, after) and index < before.wheels.size

  spec was = before.wheels[index]
  spec now = after.wheels[index]
  spec outlook = outlooks(before)[index]
  claim (now.position == was.position) == (outlook.rest_from <= clicks <= outlook.rest_to)
  claim now.is_aligned() == lands(was, outlook, clicks)

  comes_true(before, clicks, after, outlooks(before), index)
}
