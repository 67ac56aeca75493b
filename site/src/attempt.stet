// One try at a safe: the turns made so far, and whether the bar has dropped.
import ./laws
import ./train { Train }

pub table Direction | step: Int | label: Str {
  clockwise         | 1         | "clockwise"
  counterclockwise  | -1        | "counterclockwise"
}

pub fn direction_of(clicks: Int) -> Direction {
  if clicks > 0 { :clockwise } else { :counterclockwise }
}

// A run of clicks in one direction, however many pauses it had.
pub data Turn { before: Train, clicks: Int } where clicks != 0

pub type Attempt { pub readonly train: Train, pub readonly turns: List<Turn> }
  // The log never splits a turn in two, so its length gives the changes of direction.
  claim every at in 1..@turns.size { (@turns[at - 1].clicks > 0) != (@turns[at].clicks > 0) }
  // The wheels are just where the log's turns, each made in one go, would put them.
  claim every at in 1..@turns.size {
    laws.is_turn(@turns[at - 1].before, @turns[at - 1].clicks, @turns[at].before)
  }
  claim if @turns.last() is some(last) { laws.is_turn(last.before, last.clicks, @train) }

pub fn Attempt.new(take train: Train) -> Attempt { Attempt { train, turns: [] } }

// The train as it was before the first turn.
spec fn Attempt.start(self) -> Train {
  if @turns.is_empty() { @train } else { @turns[0].before }
}

pub fn Attempt.is_open(self) -> Bool {
  claim result == every wheel in @train.wheels { wheel.position % wheel.size == 0 }

  @train.is_aligned()
}

pub fn Attempt.heading(self) -> Direction? {
  last = try @turns.last()
  direction_of(last.clicks)
}

pub fn Attempt.changes(self) -> Int { max(@turns.size - 1, 0) }

// Once the bar is down, it holds the wheels and the dial won't turn.
pub fn Attempt.click(edit self, direction: Direction) {
  spec is_a_change = old @turns.last() is some(last) and last.clicks * direction.step < 0
  claim @start() == old @start()
  claim if old @is_open() {
    identical(self, old self)
  } else {
    laws.is_turn(old @train, direction.step, @train)
      and @changes() == old @changes() + (if is_a_change { 1 } else { 0 })
  }

  if @is_open() { return }
  next = @train.turned(direction.step)
  if @heading() == direction {
    edit turn = @turns[@turns.size - 1]
    proof laws.turns_add_up(turn.before, turn.clicks, @train, direction.step, next)
    turn.clicks += direction.step
  } else {
    @turns.push(Turn { before: @train, clicks: direction.step })
  }

  @train = next
}

// A long turn is made click by click, so the bar can't be carried past the moment when it would
// drop.
pub fn Attempt.turn(edit self, clicks: Int) {
  claim if not @is_open() { laws.is_turn(old @train, clicks, @train) }

  direction = direction_of(clicks)
  for made in 0..clicks.abs() {
    // The clicks so far amount to one turn.
    invariant laws.is_turn(old @train, made * direction.step, @train)

    if @is_open() { return }
    spec before = @train
    @click(direction)
    proof laws.turns_add_up(old @train, made * direction.step, before, direction.step, @train)
  }
}

pub fn Attempt.can_undo(self) -> Bool { not @turns.is_empty() and not @is_open() }

pub fn Attempt.undo_turn(edit self) {
  claim @start() == old @start()
  claim if not old @is_open() and old @turns.size > 0 {
    @turns == old @turns[..@turns.size - 1]
  } else {
    identical(self, old self)
  }

  if not @can_undo() { return }
  @train = @turns.remove(@turns.size - 1).before
}

// Turning back a click would leave the far wheels where they are, so this replays the turn instead.
pub fn Attempt.undo_click(edit self) {
  claim @start() == old @start()
  claim if old @is_open() { identical(self, old self) }

  if not @can_undo() { return }
  Turn { before, clicks } = @turns.remove(@turns.size - 1)
  shorter = clicks - direction_of(clicks).step
  if shorter == 0 {
    @train = before
  } else {
    @train = before.turned(shorter)
    @turns.push(Turn { before, clicks: shorter })
  }
}
