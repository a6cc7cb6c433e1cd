// Each mineral rings with its own note, so a shell is also a tune.
import browser
import storage

import ./rules/mineral { Mineral }
import ./rules/tile { Heading }

// These are on a pentatonic scale, so that any meals sound well together.
table hertz(heading: Heading) -> F64 {
  :east       => 261.63
  :south_east => 293.66
  :south_west => 329.63
  :west       => 392.0
  :north_west => 440.0
  :north_east => 523.25
}

live setting = storage.slot("sound", true)
pub live is_on = @setting.value

var audio: AudioContext? = none

pub fn toggle() { @setting.set(not @is_on) }

// A browser allows sound only after a click or a key press, so call this from one.
pub fn wake() {
  if @is_on and @audio is none and window.supports("AudioContext") { @audio = AudioContext() }
}

pub fn plan(meal: Mineral) { ring(hertz(meal.heading), 0.03, 0.25) }

// A meal that's grazed beside the vent has the octave above it too.
pub fn graze(meal: Mineral, is_warm: Bool) {
  ring(hertz(meal.heading), 0.1, 1.2)
  if is_warm { ring(2.0 * hertz(meal.heading), 0.05, 1.8) }
}

fn ring(frequency: F64, loudness: F64, seconds: F64) {
  if not @is_on { return }
  context = @audio else return
  now = context.current_time
  tone = OscillatorNode(context, frequency: frequency, type: :sine)
  volume = GainNode(context)
  volume.gain.set_value_at_time(0.0, now)
  volume.gain.linear_ramp_to_value_at_time(loudness, now + 0.015)
  volume.gain.exponential_ramp_to_value_at_time(0.001, now + seconds)
  tone.connect(volume)
  volume.connect(context.destination)
  tone.start(now)
  tone.stop(now + seconds)
}
