// The radio's alignment beeper. The stronger the signal, the higher its note.
import browser

pub var is_on = false

// A browser allows sound only after a click, so this is made when the beeper is first turned on.
var audio: AudioContext? = none

pub fn toggle() {
  @is_on = not @is_on
  if @audio is none and window.supports("AudioContext") { @audio = AudioContext() }
}

// The note drops an octave for each 20 dB that the reading is short of what's expected.
fn pitch(shortfall: Int) -> F64 { max(1320.0 * (F64(-shortfall) / 200.0).exp2(), 80.0) }

expect [0, 200, 400, 1000].map(pitch) == [1320.0, 660.0, 330.0, 80.0]

pub fn beep(shortfall: Int) { Speaker.play(pitch(shortfall)) }

// The notes go through a port, so that a test can hear them.
pub port Speaker {
  play(hertz: F64)
}

pub data WebAudio {}

pub WebAudio is Speaker {
  fn play(self, hertz: F64) { play_tone(hertz) }
}

fn play_tone(hertz: F64) {
  context = @audio else return
  now = context.current_time
  tone = OscillatorNode(context, frequency: hertz, type: :triangle)
  volume = GainNode(context)
  volume.gain.set_value_at_time(0.12, now)
  volume.gain.exponential_ramp_to_value_at_time(0.001, now + 0.14)
  tone.connect(volume)
  volume.connect(context.destination)
  tone.start(now)
  tone.stop(now + 0.14)
}
