// Makes a safe from its serial number, the same one every time, so that it can be shared.
// Every draw and constant here shapes the published safes, which workshop.tests pins.
import random { Rng }
import ./forecast
import ./safe { Safe, can_be_belted, is_upper }
import ./solver
import ./train { Train, Wheel }

pub type WheelCount = Int where 3 <= it <= 7

// The first digit is the number of wheels.
pub type Serial = Int where 3000 <= it <= 7999

pub const lots = 1000

const wheel_sizes = [8, 12, 12, 16]
const gathering_turn = 100
const longest_opening = 26

pub fn serial_for(wheel_count: WheelCount, lot: Int) -> Serial { wheel_count * lots + lot }

// The next safe that has as many wheels.
pub fn serial_after(serial: Serial) -> Serial { serial_for(serial / lots, (serial + 1) % lots) }

pub fn make(serial: Serial) -> Safe {
  var rng = random.new(serial)
  loop {
    frame = grow(edit rng, serial / lots) else continue
    train = scramble(edit rng, cut_notches(edit rng, frame.train))
    if is_worth_opening(train) { return Safe { ..frame, train } }
  }
}

// Belts each new wheel to one nearby. Returns none if it boxes itself in.
fn grow(edit rng: Rng, wheel_count: Int) -> Safe? {
  all_sockets = List.filled_by(wheel_count, socket => socket)
  var sockets: List<Int> = [try rng.choice(all_sockets.filter(socket => not is_upper(socket)))]
  var wheels: List<Wheel> = [Wheel { size: try rng.choice(wheel_sizes), slack: 0 }]
  while wheels.size < wheel_count {
    driver = rng.below(wheels.size)
    if wheels.count(wheel => wheel.driver == some(driver)) == 2 { return none }
    free = all_sockets.filter(socket => not sockets.has(socket))
    sockets.push(try rng.choice(free.filter(socket => can_be_belted(socket, sockets[driver]))))
    size = try rng.choice(wheel_sizes)
    slack = 2 + rng.below(min(size - 4, 6))
    wheels.push(Wheel { driver, is_reversed: rng.chance(0.3), size, slack })
  }

  Safe { train: Train { wheels }, sockets }
}

// Gathers the wheels, swings the dial a few times, and cuts each notch where it then stands. Any
// later state can be gathered again, so the safe can always be opened.
fn cut_notches(edit rng: Rng, train: Train) -> Train {
  opened = swing(edit rng, train.turned(gathering_turn), train.wheels.size - 1)
  Train { wheels: opened.wheels.map(wheel => Wheel { ..wheel, position: 0 }) }
}

fn scramble(edit rng: Rng, train: Train) -> Train {
  gathered = train.turned(gathering_turn + rng.below(48))
  swing(edit rng, gathered, 3)
}

// Makes some shrinking swings, starting counterclockwise.
fn swing(edit rng: Rng, start: Train, count: Int) -> Train {
  longest = forecast.longest_slack(start)
  lengths = List.filled_by(count, _ => 1 + rng.below(longest)).sorted().reversed()
  var train = start
  for index, length in lengths {
    train = train.turned(if index % 2 == 0 { -length } else { length })
  }

  train
}

fn is_worth_opening(train: Train) -> Bool {
  if train.wheels.any(wheel => wheel.is_aligned()) { return false }
  solution = solver.solve(train) else return false
  solution.changes >= (train.wheels.size + 1) / 2 and solution.turns[0].abs() <= longest_opening
}
