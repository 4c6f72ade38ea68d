// The sounds, which are all made from plain tones.
import browser
import ../game/excavation { Event, Happening }

pub var is_on = false

// A browser allows sound only after a click, so this is made when it's first turned on.
var audio: AudioContext? = none

pub fn toggle() {
  if @audio is none and window.supports("AudioContext") { @audio = AudioContext() }
  @is_on = not @is_on
}

// A hundred grains can break away at once, so each kind of event is heard once.
pub fn play(events: [Event]) {
  context = @audio else return
  for what in Happening.all {
    if @is_on and events.any(it => it.what == what) { sound(context, what) }
  }
}

fn sound(context: AudioContext, what: Happening) {
  wobble = 1.0 + F64(Random.below(60)) / 100.0
  match what {
    :dug => tone(context, 900.0 * wobble, volume: 0.05, seconds: 0.06)
    :broke_away => {
      tone(context, 45.0 * wobble, volume: 0.25, seconds: 1.0)
      tone(context, 300.0 * wobble, volume: 0.06, seconds: 0.08)
    }
    :prop_set => tone(context, 170.0, volume: 0.4, seconds: 0.2)
    :prop_lost => tone(context, 420.0, volume: 0.4, seconds: 0.12)
    // Two low tones that nearly agree beat against each other, like a groan.
    :warned => for pitch in [82.0, 89.0] { tone(context, pitch, volume: 0.2, seconds: 1.8) }
    :found => for pitch in [523.0, 659.0, 784.0, 1047.0] {
      tone(context, pitch, volume: 0.06, seconds: 2.5)
    }
  }
}

fn tone(context: AudioContext, pitch: F64, volume: F64, seconds: F64) {
  now = context.current_time
  (wave, loudness) = (OscillatorNode(context, frequency: pitch, type: :triangle), GainNode(context))
  loudness.gain.set_value_at_time(volume, now)
  loudness.gain.exponential_ramp_to_value_at_time(0.001, now + seconds)
  wave.connect(loudness)
  loudness.connect(context.destination)
  wave.start(now)
  wave.stop(now + seconds)
}
