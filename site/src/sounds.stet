// A plop for each piece, and a toot when everyone is happy.
import browser
import ./options

pub data Tone { from_hertz: F64, to_hertz: F64, seconds: F64, delay: F64 = 0.0 }

// A browser allows sound only after a click, a tap or a key press. It doesn't drop the tones that
// come before that, but keeps them to play all at once.
pub port Speaker {
  is_allowed() -> Bool
  play(tone: Tone)
}

pub fn plop() {
  sound(Tone { from_hertz: 260.0, to_hertz: 620.0, seconds: 0.12 })
}

pub fn slurp() {
  sound(Tone { from_hertz: 520.0, to_hertz: 220.0, seconds: 0.12 })
}

pub fn fanfare() {
  for i, pitch in [392.0, 494.0, 587.0, 784.0] {
    sound(Tone { from_hertz: pitch, to_hertz: pitch, seconds: 0.45, delay: 0.15 + F64(i) * 0.11 })
  }
}

pub fn sound(tone: Tone) {
  claim before Speaker.play(_) { last Speaker.is_allowed() returned true }

  if options.has_sound and Speaker.is_allowed() { Speaker.play(tone) }
}

// This is made for the first tone.
var audio: AudioContext? = none

pub data BrowserSpeaker {}

pub BrowserSpeaker is Speaker {
  // An old browser can't say.
  fn is_allowed(self) -> Bool {
    not window.supports("UserActivation") or navigator.user_activation.has_been_active
  }

  fn play(self, tone: Tone) {
    if sounds.audio is none and window.supports("AudioContext") { sounds.audio = AudioContext() }
    context = sounds.audio else return
    start = context.current_time + tone.delay
    end = start + tone.seconds
    wave = OscillatorNode(context, type: :sine)
    wave.frequency.set_value_at_time(tone.from_hertz, start)
    wave.frequency.exponential_ramp_to_value_at_time(tone.to_hertz, end)
    volume = GainNode(context)
    volume.gain.set_value_at_time(0.16, start)
    volume.gain.exponential_ramp_to_value_at_time(0.001, end)
    wave.connect(volume)
    volume.connect(context.destination)
    wave.start(start)
    wave.stop(end)
  }
}
