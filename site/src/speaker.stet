// Where the page's notes go. It's a port so that a test can listen.
import browser

// Its pitch glides from one frequency to the other as it fades.
pub data Note { from: F64, to: F64, volume: F64, seconds: F64 }

pub port Speaker {
  // A browser allows sound only after a click, so call this from one.
  wake()
  play(note: Note)
}

var audio: AudioContext? = none

pub data BrowserSpeaker {}

pub BrowserSpeaker is Speaker {
  fn wake(self) {
    if speaker.audio is none and window.supports("AudioContext") { speaker.audio = AudioContext() }
  }

  fn play(self, note: Note) {
    context = speaker.audio else return
    now = context.current_time
    tone = OscillatorNode(context, type: :triangle)
    tone.frequency.set_value_at_time(note.from, now)
    tone.frequency.exponential_ramp_to_value_at_time(note.to, now + note.seconds)
    envelope = GainNode(context)
    envelope.gain.set_value_at_time(note.volume, now)
    envelope.gain.exponential_ramp_to_value_at_time(0.001, now + note.seconds)
    tone.connect(envelope)
    envelope.connect(context.destination)
    tone.start(now)
    tone.stop(now + note.seconds)
  }
}
