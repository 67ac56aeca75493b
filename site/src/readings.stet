// What a plan would do, line by line. It's tried on copies of the attempt, by the same `turn` that
// the dial makes.
import ./attempt { Attempt }
import ./plan { Line }
import ./train { Train }

// The attempt as it stands, and then as it would be after each line.
pub fn rehearse(attempt: Attempt, lines: [Line]) -> List<Attempt> {
  claim is_rehearsal(result, attempt, lines)

  var stages: List<Attempt> = [attempt]
  for index, line in lines { stages.push(stages[index].turned(line.turn())) }

  stages
}

pub spec fn is_rehearsal(stages: [Attempt], attempt: Attempt, lines: [Line]) -> Bool {
  stages.size == lines.size + 1
    and stages[0] == attempt
    and every at in 0..lines.size { stages[at + 1].comes_of(stages[at], lines[at].turn()) }
}

pub type Reading =
  | leaves(train: Train, changes: Int)
  | opens(click: Int, changes: Int)
  | never_reached

// The reading of the line that leads from one stage to the next.
pub fn reading(before: Attempt, after: Attempt) -> Reading {
  if before.is_open() { return :never_reached }
  if not after.is_open() { return :leaves(after.train, after.changes()) }
  :opens((after.dial_position() - before.dial_position()).abs(), after.changes())
}
