// The player's plan: turns that have been written down, and not yet made.
import ./attempt { Attempt, Direction, direction_of }

pub const most_lines = 20
pub const most_clicks = 99

pub type Clicks = Int where 1 <= it <= most_clicks

// The id keeps a line's controls with it, as others come and go.
pub data Line { key id: Int, direction: Direction, clicks: Clicks }

// The line as a turn of the dial, where clockwise is positive.
pub fn Line.turn(self) -> Int { @clicks * @direction.step }

pub type Refusal = bad_number | full | too_many_turns | turn_too_long(clicks: Int) | safe_is_open

pub fn read_clicks(typed: Str) -> Clicks? { Clicks.of(try typed.trim().parse_digits(10)) }

// `selected` is the number of the selected line, counting from 1, or 0 if there's none.
pub type Plan { pub readonly lines: List<Line>, pub readonly selected: Size, next_id: Int }
  claim @lines.size <= most_lines and @selected <= @lines.size
  claim every at, line in @lines {
    line.id < @next_id and every earlier in 0..at { @lines[earlier].id != line.id }
  }

pub fn Plan.new() -> Plan {
  claim result.lines.is_empty()

  Plan { lines: [], selected: 0, next_id: 0 }
}

pub fn Plan.select(edit self, number: Size) {
  require number <= @lines.size
  claim @selected == number and @lines == old @lines

  @selected = number
}

// Puts in a line after the selected one, and selects it.
pub fn Plan.add(edit self, direction: Direction, clicks: Clicks) {
  spec at = old @selected
  claim fails == (old @lines.size == 20)
  claim if fails {
    identical(self, old self)
  } else {
    @selected == at + 1
      and @lines[at].direction == direction
      and @lines[at].clicks == clicks
      and @lines[..at] == old @lines[..at]
      and @lines[at + 1..] == old @lines[at..]
  }

  if @lines.size == most_lines { fail Refusal.full }
  @lines.insert(@selected, Line { id: @next_id, direction, clicks })
  @next_id += 1
  @selected += 1
}

pub fn Plan.change(edit self, index: Size, direction: Direction, clicks: Clicks) {
  require index < @lines.size
  claim @lines.size == old @lines.size and @selected == old @selected
  claim @lines[index].direction == direction and @lines[index].clicks == clicks
  claim every other in 0..@lines.size { other == index or @lines[other] == (old @lines)[other] }

  @lines[index] = Line { id: @lines[index].id, direction, clicks }
}

// The selection stays with its line, or goes to the one before if that's the line deleted.
pub fn Plan.delete(edit self, index: Size) {
  require index < @lines.size
  claim @lines == old @lines[..index] + old @lines[index + 1..]
  claim @selected == old @selected - (if index < old @selected { 1 } else { 0 })

  @lines.remove(index)
  if index < @selected { @selected -= 1 }
}

// Takes the next click off the plan, for a run to make.
pub fn Plan.take_click(edit self) -> Direction? {
  claim result == (old @lines).first()?.direction
  claim if result is none {
    identical(self, old self)
  } else {
    is_a_click_shorter(@lines, old @lines)
  }

  Line { direction, clicks, .. } = try @lines.first()
  if clicks == 1 { @delete(0) } else { @change(0, direction, clicks - 1) }
  direction
}

pub spec fn is_a_click_shorter(rest: [Line], lines: [Line]) -> Bool {
  first = lines.first() else return false
  if first.clicks == 1 { return rest == lines[1..] }
  rest.size == lines.size
    and rest[0].direction == first.direction
    and rest[0].clicks == first.clicks - 1
    and every at in 1..lines.size { rest[at] == lines[at] }
}

// Undoes every turn of the attempt, and writes them at the front of the plan.
pub fn Plan.revise(edit self, edit attempt: Attempt) {
  spec log = old attempt.turns
  claim succeeds
    == (not old attempt.is_open()
      and log.size + old @lines.size <= 20
      and log.all(turn => -99 <= turn.clicks <= 99))
  claim if fails {
    identical(self, old self) and identical(attempt, old attempt)
  }

  claim if succeeds {
    attempt.turns.is_empty() and attempt.train == (old attempt).start()
  }

  claim if succeeds {
    @lines.size == log.size + old @lines.size
      and (every at in 0..log.size { @lines[at].turn() == log[at].clicks })
      and @lines[log.size..] == old @lines
  }

  if attempt.is_open() { fail Refusal.safe_is_open }
  if attempt.turns.size + @lines.size > most_lines { fail Refusal.too_many_turns }

  var front = List<Line>()
  for index, turn in attempt.turns {
    clicks = Clicks.of(turn.clicks.abs()) else fail Refusal.turn_too_long(turn.clicks)
    front.push(Line { id: @next_id + index, direction: direction_of(turn.clicks), clicks })
  }

  while attempt.can_undo() { attempt.undo_turn() }
  @next_id += front.size
  if @selected > 0 { @selected += front.size }
  @lines = front + @lines
}
