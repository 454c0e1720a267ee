// A plop for each piece, and a toot when everyone is happy.
import browser
import ./options

// A browser allows sound only after a click or a key press, so this is made for the first one.
var audio: AudioContext? = none

pub fn plop() { glide(260.0, 620.0, seconds: 0.12) }

pub fn slurp() { glide(520.0, 220.0, seconds: 0.12) }

pub fn fanfare() {
  for i, pitch in [392.0, 494.0, 587.0, 784.0] {
    glide(pitch, pitch, seconds: 0.45, delay: 0.15 + F64(i) * 0.11)
  }
}

fn glide(from_hertz: F64, to_hertz: F64, seconds: F64, delay: F64 = 0.0) {
  if not options.has_sound { return }
  if @audio is none and window.supports("AudioContext") { @audio = AudioContext() }
  context = @audio else return
  start = context.current_time + delay
  tone = OscillatorNode(context, type: :sine)
  tone.frequency.set_value_at_time(from_hertz, start)
  tone.frequency.exponential_ramp_to_value_at_time(to_hertz, start + seconds)
  volume = GainNode(context)
  volume.gain.set_value_at_time(0.16, start)
  volume.gain.exponential_ramp_to_value_at_time(0.001, start + seconds)
  tone.connect(volume)
  volume.connect(context.destination)
  tone.start(start)
  tone.stop(start + seconds)
}
