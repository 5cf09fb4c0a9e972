// The small noises that a thread makes. They're off until someone asks for them.
import ./speaker { Note, Speaker }

pub var is_on = false

pub fn toggle() {
  @is_on = not @is_on
  Speaker.set_on(@is_on)
}

// A soft tick as the thread slips. Like a string's, its note rises as less of it is held.
pub fn slip(crossings: Int) {
  frequency = 260.0 + 9000.0 / F64(crossings + 12)
  play(from: frequency, to: frequency * 0.5, volume: 0.07, seconds: 0.035)
}

pub fn come_free() { play(from: 330.0, to: 740.0, volume: 0.14, seconds: 0.2) }

pub fn play(from: F64, to: F64, volume: F64, seconds: F64) {
  claim before Speaker.play(_) { @is_on }

  if not @is_on { return }
  Speaker.play(Note { from, to, volume, seconds })
}
