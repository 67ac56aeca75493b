// The safe that's on the bench, and everything that the player can do to it.
import ./attempt { Attempt, direction_of }
import ./safe { Safe }
import ./showpieces { Showpiece }

var as_made = Showpiece.music_box.safe()
pub var attempt = Attempt(@as_made.train)

pub live safe = Safe { ..@as_made, train: @attempt.train }
pub live is_open = @attempt.is_open()
pub live dial_position = @attempt.turns.sum(turn => turn.clicks)

pub fn turn(clicks: Int) {
  for _ in 0..clicks.abs() { @attempt.click(direction_of(clicks)) }
}
