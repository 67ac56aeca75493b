// The player's plan: turns that have been written down, and not yet made.
import ./attempt { Attempt, Direction, direction_of }

pub const most_lines = 20
pub const most_clicks = 99

pub type Clicks = Int where 1 <= it <= most_clicks

// The id keeps a line's controls with it, as others come and go.
pub data Line { key id: Int, direction: Direction, clicks: Clicks }

// The line as a turn of the dial, where clockwise is positive.
pub fn Line.turn(self) -> Int { @clicks * @direction.step }

pub type Refusal = bad_number | full | too_many_turns | turn_too_long(clicks: Int) | safe_is_open

pub fn read_clicks(typed: Str) -> Clicks? { Clicks.of(try typed.trim().parse_digits(10)) }

// `selected` is the number of the selected line, counting from 1, or 0 if there's none.
pub type Plan { pub readonly lines: List<Line>, pub readonly selected: Size, next_id: Int }
  claim @lines.size <= most_lines and @selected <= @lines.size

pub fn Plan.new() -> Plan {
  claim result.lines.is_empty()

  Plan { lines: [], selected: 0, next_id: 0 }
}

pub fn Plan.select(edit self, number: Size) {
  require number <= @lines.size
  claim @selected == number and @lines == old @lines

  @selected = number
}

// Puts in a line after the selected one, and selects it.
pub fn Plan.add(edit self, direction: Direction, clicks: Clicks) {
  spec at = old @selected
  claim fails == (old @lines.size == 20)
  claim if fails {
    identical(self, old self)
  } else {
    @selected == at + 1
      and @lines[at].direction == direction
      and @lines[at].clicks == clicks
      and @lines[..at] == old @lines[..at]
      and @lines[at + 1..] == old @lines[at..]
  }

  if @lines.size == most_lines { fail Refusal.full }
  @lines.insert(@selected, Line { id: @next_id, direction, clicks })
  @next_id += 1
  @selected += 1
}

pub fn Plan.change(edit self, index: Size, direction: Direction, clicks: Clicks) {
  require index < @lines.size
  claim @lines.size == old @lines.size and @selected == old @selected
  claim @lines[index].direction == direction and @lines[index].clicks == clicks
  claim every other in 0..@lines.size { other == index or @lines[other] == (old @lines)[other] }

  @lines[index] = Line { id: @lines[index].id, direction, clicks }
}

// The selection stays with its line, or goes to the one before if that's the line deleted.
pub fn Plan.delete(edit self, index: Size) {
  require index < @lines.size
  claim @lines == old @lines[..index] + old @lines[index + 1..]
  claim @selected == old @selected - (if index < old @selected { 1 } else { 0 })

  @lines.remove(index)
  if index < @selected { @selected -= 1 }
}

// Takes the next click off the plan, for a run to make.
pub fn Plan.take_click(edit self) -> Direction? {
  Line { direction, clicks, .. } = try @lines.first()
  if clicks == 1 { @delete(0) } else { @change(0, direction, clicks - 1) }
  direction
}

// Undoes every turn of the attempt, and writes them at the front of the plan.
pub fn Plan.revise(edit self, edit attempt: Attempt) {
  if attempt.is_open() { fail Refusal.safe_is_open }
  if attempt.turns.size + @lines.size > most_lines { fail Refusal.too_many_turns }
  for turn in attempt.turns {
    if turn.clicks.abs() > most_clicks { fail Refusal.turn_too_long(turn.clicks) }
  }

  while not attempt.turns.is_empty() {
    clicks = attempt.turns[attempt.turns.size - 1].clicks
    attempt.undo_turn()
    @lines.insert(0, Line { id: @next_id, direction: direction_of(clicks), clicks: clicks.abs() })
    @next_id += 1
    if @selected > 0 { @selected += 1 }
  }
}
