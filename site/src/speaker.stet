// Where the page's notes go. It's a port so that a test can listen.
import browser

// Its pitch glides from one frequency to the other as it fades.
pub data Note { from: F64, to: F64, volume: F64, seconds: F64 }

pub port Speaker {
  // Turning it off also silences any note that's still fading.
  set_on(is_on: Bool)
  play(note: Note)
}

// A browser allows sound only after a click, so this is made when it's first turned on.
var output: GainNode? = none

pub data BrowserSpeaker {}

pub BrowserSpeaker is Speaker {
  fn set_on(self, is_on: Bool) {
    if speaker.output is none and window.supports("AudioContext") {
      node = GainNode(AudioContext())
      node.connect(node.context.destination)
      speaker.output = node
    }

    if speaker.output is some(node) {
      node.gain.value = if is_on { 1.0 } else { 0.0 }
    }
  }

  fn play(self, note: Note) {
    node = speaker.output else return
    context = node.context
    now = context.current_time
    tone = OscillatorNode(context, type: :triangle)
    tone.frequency.set_value_at_time(note.from, now)
    tone.frequency.exponential_ramp_to_value_at_time(note.to, now + note.seconds)
    envelope = GainNode(context)
    envelope.gain.set_value_at_time(note.volume, now)
    envelope.gain.exponential_ramp_to_value_at_time(0.001, now + note.seconds)
    tone.connect(envelope)
    envelope.connect(node)
    tone.start(now)
    tone.stop(now + note.seconds)
  }
}
