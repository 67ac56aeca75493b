// One try at a safe: the turns made so far, and whether the bar has dropped.
import ./laws
import ./train { Train }

pub table Direction | step: Int | label: Str {
  clockwise         | 1         | "clockwise"
  counterclockwise  | -1        | "counterclockwise"
}

pub fn direction_of(clicks: Int) -> Direction {
  if clicks > 0 { :clockwise } else { :counterclockwise }
}

// A run of clicks in one direction, however many pauses it had.
pub data Turn { before: Train, clicks: Int } where clicks != 0

pub type Attempt { pub readonly train: Train, pub readonly turns: List<Turn> }
  // The log never splits a turn in two, so its length gives the changes of direction.
  claim every at in 1..@turns.size { (@turns[at - 1].clicks > 0) != (@turns[at].clicks > 0) }
  // Only the last turn can be a slip, since the click after it forgives it or makes it longer.
  claim every at in 1..@turns.size - 1 { @turns[at].clicks != 1 and @turns[at].clicks != -1 }
  // The wheels are just where the log's turns, each made in one go, would put them.
  claim every at in 1..@turns.size {
    laws.is_turn(@turns[at - 1].before, @turns[at - 1].clicks, @turns[at].before)
  }
  claim if @turns.last() is some(last) { laws.is_turn(last.before, last.clicks, @train) }
  // The dial has never been carried past a click at which the bar should have dropped.
  claim every turn in @turns { laws.passes_no_opening(turn.before, turn.clicks) }
  // Nothing swaps the safe for another.
  claim every method { @start() == old @start() }

pub fn Attempt.new(take train: Train) -> Attempt {
  claim result.train == old train and result.turns.is_empty()

  Attempt { train, turns: [] }
}

// The train as it was before the first turn.
pub spec fn Attempt.start(self) -> Train {
  if @turns.is_empty() { @train } else { @turns[0].before }
}

// How far the dial has come since the start.
pub fn Attempt.dial_position(self) -> Int { @turns.sum(turn => turn.clicks) }

pub spec fn Attempt.clicks_since(self, earlier: Attempt) -> Int {
  @turns.sum(turn => turn.clicks) - earlier.turns.sum(turn => turn.clicks)
}

// The log ends in a slip, and a turn of these clicks would go the earlier way again.
spec fn Attempt.is_forgiven_by(self, clicks: Int) -> Bool {
  if @turns.size < 2 { return false }
  last = @turns[@turns.size - 1].clicks
  (last == -1 and clicks > 0) or (last == 1 and clicks < 0)
}

// This attempt is `earlier` and one more turn, which forgives a slip, carries on the last turn or
// reverses it.
spec fn Attempt.follows(self, earlier: Attempt, clicks: Int) -> Bool {
  if clicks == 0 { return identical(self, earlier) }
  size = earlier.turns.size
  is_logged = if earlier.is_forgiven_by(clicks) {
    @turns.size == size - 1
      and @turns[..size - 2] == earlier.turns[..size - 2]
      and @turns[size - 2].before == earlier.turns[size - 2].before
      and @turns[size - 2].clicks
        == earlier.turns[size - 2].clicks + earlier.turns[size - 1].clicks + clicks
  } else if earlier.turns.last() is some(last) and (last.clicks > 0) == (clicks > 0) {
    @turns.size == size
      and @turns[..size - 1] == earlier.turns[..size - 1]
      and @turns[size - 1].before == last.before
      and @turns[size - 1].clicks == last.clicks + clicks
  } else {
    @turns.size == size + 1
      and @turns[..size] == earlier.turns
      and @turns[size].before == earlier.train
      and @turns[size].clicks == clicks
  }

  is_logged and laws.is_turn(earlier.train, clicks, @train)
}

// What a turn adds to the changes of direction.
spec fn Attempt.cost_of(self, clicks: Int) -> Int {
  if @is_forgiven_by(clicks) { return -1 }
  last = @turns.last() else return 0
  if last.clicks < 0 < clicks or clicks < 0 < last.clicks { 1 } else { 0 }
}

pub fn Attempt.is_open(self) -> Bool {
  claim result == laws.is_lined_up(@train)

  @train.is_aligned()
}

pub fn Attempt.heading(self) -> Direction? {
  last = try @turns.last()
  direction_of(last.clicks)
}

// The way that the last turn went, if it's a slip: one click that goes back on the turn before.
pub fn Attempt.slip(self) -> Direction? {
  if @turns.size >= 2 and @turns[@turns.size - 1].clicks.abs() == 1 { @heading() } else { none }
}

pub fn Attempt.changes(self) -> Int {
  claim if @turns.is_empty() { result == 0 }

  max(@turns.size - 1, 0)
}

// Once the bar is down, it holds the wheels and the dial won't turn.
pub fn Attempt.click(edit self, direction: Direction) {
  spec made = if old @is_open() { 0 } else { direction.step }
  claim @follows(old self, made)
  claim @clicks_since(old self) == made
  claim @changes() == old @changes() + (old self).cost_of(made)

  if @is_open() { return }
  next = @train.turned(direction.step)
  if @heading() == direction {
    edit turn = @turns[@turns.size - 1]

    // The longer turn is still one turn, and still passes no opening.
    proof laws.turns_add_up(turn.before, turn.clicks, @train, direction.step, next)
    proof laws.may_go_on(turn.before, turn.clicks, @train, direction.step)
    turn.clicks += direction.step
  } else if @slip() is not none {
    // This click undoes the slip on the wheels, so neither of them belongs in the log.
    spec steady = @turns[@turns.size - 1].before
    spec earlier = @turns[@turns.size - 2]
    proof laws.a_slip_comes_back(
      earlier.before, earlier.clicks, steady, direction.step, @train, next,
    )
    @turns.remove(@turns.size - 1)
  } else {
    proof laws.may_go_on(@train, 0, @train, direction.step)
    @turns.push(Turn { before: @train, clicks: direction.step })
  }

  @train = next
}

// A long turn is made click by click, so the bar can't be carried past the moment when it would
// drop.
pub fn Attempt.turn(edit self, clicks: Int) {
  claim @follows(old self, @clicks_since(old self))
  claim @changes() == old @changes() + (old self).cost_of(@clicks_since(old self))

  // Only the bar cuts a turn short, and it does so at the first click that lines up every notch.
  claim min(clicks, 0) <= @clicks_since(old self) <= max(clicks, 0)
  claim @clicks_since(old self) == clicks or @is_open()
  claim laws.passes_no_opening(old @train, @clicks_since(old self))

  direction = direction_of(clicks)
  for count in 0..clicks.abs() {
    // The clicks so far amount to one turn, which has passed no opening.
    invariant @clicks_since(old self) == count * direction.step
    invariant @follows(old self, count * direction.step)
    invariant laws.passes_no_opening(old @train, count * direction.step)

    if @is_open() { return }
    spec before = @train
    @click(direction)
    proof laws.turns_add_up(old @train, count * direction.step, before, direction.step, @train)
    proof laws.may_go_on(old @train, count * direction.step, before, direction.step)
  }
}

// Where a turn would lead, without making it.
pub fn Attempt.turned(self, clicks: Int) -> Attempt {
  claim result.comes_of(self, clicks)

  var trial = self
  trial.turn(clicks)
  trial
}

// This attempt is where a turn leads from `earlier`: to its end, or to the first opening on the
// way.
pub spec fn Attempt.comes_of(self, earlier: Attempt, clicks: Int) -> Bool {
  made = @clicks_since(earlier)
  @follows(earlier, made)
    and min(clicks, 0) <= made <= max(clicks, 0)
    and (made == clicks or laws.is_lined_up(@train))
    and laws.passes_no_opening(earlier.train, made)
}

pub fn Attempt.can_undo(self) -> Bool { not @turns.is_empty() and not @is_open() }

// Making the turn again would lead back to where the undo began.
pub fn Attempt.undo_turn(edit self) {
  claim if not old @is_open() and old @turns.last() is some(last) {
    @turns == old @turns[..@turns.size - 1] and (old self).follows(self, last.clicks)
  } else {
    identical(self, old self)
  }

  // Undo is free, so it mustn't be a way to open the safe.
  claim @is_open() == old @is_open()

  if not @can_undo() { return }
  @train = @turns.remove(@turns.size - 1).before
}

// Turning back a click would leave the far wheels where they are, so this replays the turn instead.
pub fn Attempt.undo_click(edit self) {
  // The last turn is a click shorter, or has gone if that was its only click. The wheels are where
  // what's left of it puts them, and making the click again would lead back to where the undo
  // began.
  claim if not old @is_open() and old @turns.last() is some(last) {
    step = if last.clicks > 0 { 1 } else { -1 }
    at = old @turns.size - 1
    is_shortened = if last.clicks == step {
      @turns.size == at
    } else {
      @turns.size == at + 1 and @turns[at].clicks == last.clicks - step
    }

    is_shortened
      and @turns[..at] == old @turns[..at]
      and laws.is_turn(last.before, last.clicks - step, @train)
      and (old self).follows(self, step)
  } else {
    identical(self, old self)
  }

  // Undo is free, so it mustn't add a turn to the log, or be a way to open the safe.
  claim @turns.size <= old @turns.size
  claim @is_open() == old @is_open()

  if not @can_undo() { return }
  Turn { before, clicks } = @turns.remove(@turns.size - 1)
  shorter = clicks - direction_of(clicks).step
  if shorter == 0 {
    @train = before
  } else {
    @train = before.turned(shorter)
    proof laws.turns_split(before, shorter, @train, clicks - shorter, old @train)
    @turns.push(Turn { before, clicks: shorter })
  }
}
