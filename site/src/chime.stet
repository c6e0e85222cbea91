// The bell that rings just before the doors open, so that nobody is caught looking away.
import browser

pub var is_on = true

pub fn turn(on: Bool) {
  @is_on = on
  prepare()
}

// A browser allows sound only after a press, so call this from one.
pub fn prepare() {
  if @is_on { Speaker.wake() }
}

pub fn ring() {
  if not @is_on { return }
  Speaker.strike()
}

// A test can't hear the browser, so it listens here.
pub port Speaker {
  wake()
  strike()
}

var audio: AudioContext? = none

// Each is a frequency and its loudness. A bell's overtones aren't whole multiples of its note.
const partials = [(880.0, 0.12), (1765.0, 0.03), (2430.0, 0.015)]

pub data WebAudio {}

pub WebAudio is Speaker {
  fn wake(self) {
    if chime.audio is none and window.supports("AudioContext") { chime.audio = AudioContext() }
  }

  fn strike(self) {
    context = chime.audio else return
    now = context.current_time
    for (frequency, loudness) in partials {
      tone = OscillatorNode(context, frequency: frequency, type: :sine)
      volume = GainNode(context)
      volume.gain.set_value_at_time(loudness, now)
      volume.gain.exponential_ramp_to_value_at_time(0.0001, now + 1.6)
      tone.connect(volume)
      volume.connect(context.destination)
      tone.start(now)
      tone.stop(now + 1.6)
    }
  }
}
