// The safe that's on the bench, and everything that the player can do to it.
import ./attempt { Attempt, direction_of }
import ./safe { Safe }
import ./showpieces { Showpiece }
import ./solver

pub var showpiece = Showpiece.music_box
live as_made = @showpiece.safe()
pub var attempt = Attempt(@as_made.train)

pub live par = solver.solve(@as_made.train)?.changes else panic("every safe can be opened")
pub live safe = Safe { ..@as_made, train: @attempt.train }
pub live is_open = @attempt.is_open()
pub live dial_position = @attempt.turns.sum(turn => turn.clicks)

pub fn turn(clicks: Int) {
  for _ in 0..clicks.abs() { @attempt.click(direction_of(clicks)) }
}

pub fn undo_click() { @attempt.undo_click() }

pub fn undo_turn() { @attempt.undo_turn() }

pub fn start_over() { @attempt = Attempt(@as_made.train) }
