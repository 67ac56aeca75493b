// What a turn sounds like. Each wheel has a note of a pentatonic scale, so any mix of them agrees.
import ./train { Train }

pub data Note { hertz: F64, volume: F64, seconds: F64, delay: F64 = 0.0 }

const scale = [523.25, 587.33, 659.25, 783.99, 880.0, 1046.5, 1174.66]
const tick = Note { hertz: 2100.0, volume: 0.05, seconds: 0.025 }
const thud = Note { hertz: 98.0, volume: 0.4, seconds: 0.35, delay: 0.42 }

pub fn notes_for(before: Train, after: Train) -> List<Note> {
  var notes: List<Note> = [tick]
  for index, wheel in after.wheels {
    if wheel.position == before.wheels[index].position { continue }
    (volume, seconds) = if wheel.is_aligned() { (0.06, 0.8) } else { (0.014, 0.1) }
    notes.push(Note { hertz: scale[index], volume, seconds })
  }

  if after.is_aligned() { notes + fanfare() } else { notes }
}

// The thud is timed to the bar's fall, and the run up the scale to the door's swing.
fn fanfare() -> List<Note> {
  var notes: List<Note> = [thud]
  for step, hertz in scale {
    notes.push(Note { hertz, volume: 0.07, seconds: 1.6, delay: 0.7 + 0.09 * F64(step) })
  }

  notes
}
