// The small noises that a thread makes. They're off until someone asks for them.
import browser

// A browser allows sound only after a click, so this is made when it's first turned on.
var audio: AudioContext? = none

pub var is_on = false

pub fn toggle() {
  if @audio is none and window.supports("AudioContext") { @audio = AudioContext() }
  @is_on = not @is_on
}

// A soft tick as the thread slips. Like a string's, its note rises as less of it is held.
pub fn slip(crossings: Int) {
  frequency = 260.0 + 9000.0 / F64(crossings + 12)
  play(from: frequency, to: frequency * 0.5, volume: 0.07, seconds: 0.035)
}

pub fn come_free() { play(from: 330.0, to: 740.0, volume: 0.14, seconds: 0.2) }

fn play(from: F64, to: F64, volume: F64, seconds: F64) {
  if not @is_on { return }
  context = @audio else return
  now = context.current_time
  tone = OscillatorNode(context, type: :triangle)
  tone.frequency.set_value_at_time(from, now)
  tone.frequency.exponential_ramp_to_value_at_time(to, now + seconds)
  envelope = GainNode(context)
  envelope.gain.set_value_at_time(volume, now)
  envelope.gain.exponential_ramp_to_value_at_time(0.001, now + seconds)
  tone.connect(envelope)
  envelope.connect(context.destination)
  tone.start(now)
  tone.stop(now + seconds)
}
