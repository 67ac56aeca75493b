// The player's best result for each safe, as the browser keeps it.
import storage
import ./choice { Choice }
import ./progress { Best, Progress }

live saved = storage.slot("progress", Progress {})
pub live progress = @saved.value

pub fn record(choice: Choice, opening: Best) {
  code = choice.code()
  @saved.change(it => it.record(code, opening))
}
