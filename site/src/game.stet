// The safe that's on the bench, and everything that the player can do to it.
import widgets/toasts
import ./address
import ./attempt { Attempt, Direction, direction_of }
import ./bests
import ./choice { Choice }
import ./hints { Hint, hint_for }
import ./music
import ./plan { Clicks, Plan, Refusal }
import ./readings
import ./progress { Best, stars_for }
import ./safe { Safe }
import ./solver
import ./sound
import ./words

const click_time = 65ms
const settling_time = 250ms

pub var choice = address.requested()
live as_made = @choice.safe()
pub var attempt = Attempt(@as_made.train)
pub var hint: Hint? = none
pub var was_hinted = false
pub var plan = Plan()
pub var is_planning = false

pub live par = solver.solve(@as_made.train)?.changes else panic("every safe can be opened")
pub live safe = Safe { ..@as_made, train: @attempt.train }
pub live is_open = @attempt.is_open()
pub live stars = stars_for(@attempt.changes(), @par, @was_hinted)
pub live dial_position = @attempt.dial_position()
pub live stages = readings.rehearse(@attempt, @plan.lines)

tested claim not @is_open or @plan.lines.is_empty()

pub fn change_safe(choice: Choice) {
  @choice = choice
  @plan = Plan()
  start_over()
}

// The number of the line from whose end the forecast looks, or 0 if it looks from the real wheels.
pub live forecast_line: Size = if @is_planning { @plan.selected } else { 0 }
pub live viewpoint = @stages[@forecast_line]

// The turn that the player is pointing at on the forecast, and where it would lead.
pub var aim: Int? = none
pub live preview = if @aim is some(clicks) { some(@viewpoint.turned(clicks)) } else { none }

// The position that the ghost notches show.
pub live ghost = if @preview is none and @forecast_line > 0 { some(@viewpoint) } else { @preview }

pub fn aim_at(clicks: Int?) {
  @aim = if @is_winding or @viewpoint.is_open() or clicks == 0 { none } else { clicks }
}

// A turn that's picked on the forecast is made, or while planning, only written down.
pub fn pick(clicks: Int) {
  if @is_planning { _ = add_line(direction_of(clicks), clicks.abs()) } else { wind(clicks) }
}

fn advance(clicks: Int) {
  if @is_open or clicks == 0 { return }
  before = @attempt.train
  @attempt.turn(clicks)
  sound.play(music.notes_for(before, @attempt.train))
  @hint = @hint?.after(clicks)
  if @is_open {
    @plan = Plan()
    bests.record(@choice, Best { changes: @attempt.changes(), stars: @stars })
  }
}

// Plays out a long turn, slowly enough to watch.
action wind(clicks: Int) {
  skip if running

  @aim = none
  for _ in 0..clicks.abs() {
    advance(direction_of(clicks).step)
    await sleep(click_time)
  }

  // A press that comes just too late to stop this turn mustn't start another.
  await sleep(settling_time)
}

// Makes the plan's lines as one long turn after another. Each click leaves the plan as it's made,
// so the run can be stopped at any moment.
pub action run_plan() {
  skip if running

  @aim = none
  while @plan.take_click() is some(direction) {
    advance(direction.step)
    await sleep(click_time)
  }

  await sleep(settling_time)
}

pub live is_winding = wind.running or run_plan.running

// Anything else that the player does catches the dial, and ends a long turn or a run where it is.
pub fn catch_dial() {
  wind.stop()
  run_plan.stop()
  @aim = none
}

pub fn turn(clicks: Int) {
  catch_dial()
  advance(clicks)
}

pub fn undo_click() {
  catch_dial()
  @attempt.undo_click()
  @hint = none
}

pub fn undo_turn() {
  catch_dial()
  @attempt.undo_turn()
  @hint = none
}

pub fn start_over() {
  catch_dial()
  @attempt = Attempt(@as_made.train)
  @hint = none
  @was_hinted = false
}

pub fn ask_for_hint() {
  catch_dial()
  @hint = hint_for(@attempt)
  if @hint is not none { @was_hinted = true }
}

pub fn switch_planning(is_on: Bool) {
  catch_dial()
  @is_planning = is_on
}

pub fn refuse(refusal: Refusal) {
  catch_dial()
  toasts.show(words.refusal(refusal), kind: :error)
}

pub fn select_line(number: Size) {
  catch_dial()
  @plan.select(number)
}

// Returns false if the line was refused.
pub fn add_line(direction: Direction, clicks: Clicks) -> Bool {
  catch_dial()
  @plan.add(direction, clicks) catch refusal {
    refuse(refusal)
    return false
  }

  true
}

pub fn change_line(index: Size, direction: Direction, clicks: Clicks) {
  catch_dial()
  @plan.change(index, direction, clicks)
}

pub fn delete_line(index: Size) {
  catch_dial()
  @plan.delete(index)
}

// As with any undo, the hint goes, but isn't forgotten.
pub fn revise() {
  catch_dial()
  @plan.revise(edit @attempt) catch refusal { return refuse(refusal) }
  @hint = none
}
