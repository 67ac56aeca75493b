// The safe that's on the bench, and the player's attempt at it.
import ./address
import ./attempt { Attempt }
import ./bests
import ./choice { Choice }
import ./hints { Hint, hint_for }
import ./music
import ./planning
import ./progress { Best, stars_for }
import ./safe { Safe }
import ./solver
import ./sound
import ./winding { catch_dial }

pub var choice = address.requested()
live as_made = @choice.safe()
pub var attempt = Attempt(@as_made.train)
pub var hint: Hint? = none
pub var was_hinted = false

pub live par = solver.solve(@as_made.train)?.changes else panic("every safe can be opened")
pub live safe = Safe { ..@as_made, train: @attempt.train }
pub live is_open = @attempt.is_open()
pub live stars = stars_for(@attempt.changes(), @par, @was_hinted)
pub live dial_position = @attempt.dial_position()

pub fn change_safe(choice: Choice) {
  @choice = choice
  planning.clear()
  start_over()
}

// Every click of the dial comes through here. A control calls `turn`, which catches the dial first.
pub fn advance(clicks: Int) {
  if @is_open or clicks == 0 { return }
  before = @attempt.train
  @attempt.turn(clicks)
  sound.play(music.notes_for(before, @attempt.train))
  @hint = @hint?.after(clicks)
  if @is_open {
    planning.clear()
    bests.record(@choice, Best { changes: @attempt.changes(), stars: @stars })
  }
}

pub fn turn(clicks: Int) {
  catch_dial()
  advance(clicks)
}

pub fn undo_click() {
  catch_dial()
  @attempt.undo_click()
  @hint = none
}

pub fn undo_turn() {
  catch_dial()
  @attempt.undo_turn()
  @hint = none
}

pub fn start_over() {
  catch_dial()
  @attempt = Attempt(@as_made.train)
  @hint = none
  @was_hinted = false
}

pub fn ask_for_hint() {
  catch_dial()
  @hint = hint_for(@attempt)
  if @hint is not none { @was_hinted = true }
}

// As with any undo, the hint goes, but isn't forgotten.
pub fn revise() {
  catch_dial()
  @attempt = planning.take_turns_from(@attempt) catch refusal { return planning.refuse(refusal) }
  @hint = none
}
