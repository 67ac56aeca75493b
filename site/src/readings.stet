// What a plan would do, line by line. It's tried on copies of the attempt, by the same `turn` that
// the dial makes.
import ./attempt { Attempt }
import ./plan { Line }
import ./train { Train }

// The attempt as it stands, and then as it would be after each line.
pub fn rehearse(attempt: Attempt, lines: [Line]) -> List<Attempt> {
  var stages: List<Attempt> = [attempt]
  for index, line in lines { stages.push(stages[index].turned(line.turn())) }

  stages
}

pub type Reading =
  | leaves(train: Train, changes: Int)
  | opens(click: Int, changes: Int)
  | never_reached

// The reading of the line that leads from one stage to the next.
pub fn reading(before: Attempt, after: Attempt) -> Reading {
  if before.is_open() { return :never_reached }
  if not after.is_open() { return :leaves(after.train, after.changes()) }
  :opens((after.dial_position() - before.dial_position()).abs(), after.changes())
}
