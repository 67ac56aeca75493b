// Plays notes, unless the player has turned the sound off.
import browser
import storage
import ./music { Note }

live setting = storage.slot("sound", true, on.outside_change: hush_if_off())
pub live is_on = @setting.value

// A browser allows sound only after a click or a key press, so this is made for the first note.
var audio: AudioContext? = none

// Notes are queued ahead of time, so it isn't enough to start no new ones.
tested claim @is_on or @audio is none

pub fn toggle() {
  @setting.set(not @is_on)
  hush_if_off()
}

action hush_if_off() {
  overlap if running

  if @is_on { return }
  context = @audio.take() else return

  // That only fails if the browser has closed it already.
  await context.close() catch _ { return }
}

pub fn play(notes: [Note]) {
  if not @is_on or not window.supports("AudioContext") { return }
  if not window.navigator.user_activation.has_been_active { return }
  if @audio is none { @audio = AudioContext() }
  context = @audio else return

  // Notes that were queued while it's asleep would all sound at once when it woke.
  if context.state != :running { return wake(context) }
  for note in notes { ring(context, note) }
}

action wake(context: AudioContext) {
  overlap if running

  // If the browser refuses, the game goes on in silence.
  await context.resume() catch _ { return }
}

fn ring(context: AudioContext, note: Note) {
  tested claim @is_on

  start = context.current_time + note.delay
  tone = OscillatorNode(context, frequency: note.hertz, type: :sine)
  volume = GainNode(context, gain: 0.0)
  volume.gain.set_value_at_time(note.volume, start)
  volume.gain.exponential_ramp_to_value_at_time(0.0005, start + note.seconds)
  tone.connect(volume)
  volume.connect(context.destination)
  tone.start(start)
  tone.stop(start + note.seconds)
}
