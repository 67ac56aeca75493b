import ./attempt { Direction }
import ./plan { Clicks, Plan }
import ./showpieces { Showpiece }
import ./testing/samples { Sketch, opened_by, sketched, written }

fn readings_of(attempt: Attempt, plan: Plan) -> List<Reading> {
  stages = rehearse(attempt, plan.lines)
  List.filled_by(plan.lines.size, index => reading(stages[index], stages[index + 1]))
}

// A plain model, which clicks the bare wheels and keeps its own count.
fn modeled(start: Train, made: [Int], turns: [Int]) -> List<Reading> {
  var train = start, changes = 0, last_step = 0, has_slipped = false
  var found = List<Reading>()
  for clicks in made + turns {
    step = if clicks > 0 { 1 } else { -1 }
    var count = 0
    while count < clicks.abs() and not train.is_aligned() {
      goes_back = last_step == -step
      if goes_back {
        changes += if has_slipped { -1 } else { 1 }
      }

      has_slipped = goes_back and not has_slipped
      last_step = step
      train = train.turned(step)
      count += 1
    }

    found.push(
      if count == 0 {
        :never_reached
      } else if train.is_aligned() {
        :opens(count, changes)
      } else {
        :leaves(train, changes)
      }
    )
  }

  found[made.size..]
}

type Turns = List<(Direction, Clicks)> where it.size <= 6

fn signed(turns: Turns) -> List<Int> { turns.map(((direction, clicks)) => direction.step * clicks) }

// Few random trains can be opened at all, so this one is cut to open at a line of the plan.
fn cut_for(sketch: Sketch, made: Turns, turns: Turns, line: u8) -> Train {
  if line > turns.size { return sketched(sketch) }
  opened_by(sketched(sketch), signed(made) + signed(turns)[..line])
}

fn played(train: Train, made: Turns) -> Attempt {
  var attempt = Attempt(train)
  for clicks in signed(made) { attempt.turn(clicks) }

  attempt
}

test "the readings agree with a plain model" (sketch: Sketch, made: Turns, turns: Turns, line: u8) {
  train = cut_for(sketch, made, turns, line % 8)
  expect readings_of(played(train, made), written(signed(turns)))
    == modeled(train, signed(made), signed(turns))
}

test "wherever a run is stopped, what's been made and what's left are as the plan first read" (
  sketch: Sketch,
  made: Turns,
  turns: Turns,
  line: u8,
) {
  var attempt = played(cut_for(sketch, made, turns, line % 8), made)
  var plan = written(signed(turns))
  promised = rehearse(attempt, plan.lines)
  while plan.take_click() is some(direction) {
    attempt.click(direction)
    lines_done = turns.size - plan.lines.size
    expect rehearse(attempt, plan.lines)[1..] == promised[lines_done + 1..]
  }

  expect attempt == promised[turns.size]
}

test "a line opens on the first click that lines up the notches, and the rest are never reached" {
  attempt = Attempt(Showpiece.tea_caddy.safe().train)
  expect readings_of(attempt, written([5, -9, 4, -1]))
    == [:leaves(attempt.train.turned(5), 0), :opens(2, 1), :never_reached, :never_reached]
}

// Random lines are seldom one click long, so this tries every short plan.
test "slips are read as they're run, whether they're in the log or in the plan" {
  start = Showpiece.tea_caddy.safe().train
  lengths = [-2, -1, 1, 3]
  turns = [each(0..4), each(0..4), each(0..4), each(0..4)].map(at => lengths[at])
  for made in 0..turns.size {
    var attempt = Attempt(start), plan = written(turns[made..])
    for clicks in turns[..made] { attempt.turn(clicks) }
    expect readings_of(attempt, plan) == modeled(start, turns[..made], turns[made..])
    promised = rehearse(attempt, plan.lines)
    while plan.take_click() is some(direction) { attempt.click(direction) }
    expect promised.last() == attempt
  }
}
