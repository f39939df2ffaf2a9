// The noise that each thing makes as the cart goes over it. It's off until someone asks for it.
import browser
import storage
import ./rules/dilemma { Thing }

// All the pitches sound together, and slide to `bend` times where they began.
data Noise { pitches: List<F64>, bend: F64, seconds: F64, is_reedy: Bool = false }

table noise_of(thing: Thing) -> Noise {
  :lunch     => Noise { pitches: [210.0, 147.0], bend: 0.25, seconds: 0.25 }
  :cake      => Noise { pitches: [330.0, 180.0], bend: 0.2, seconds: 0.45 }
  :cheese    => Noise { pitches: [120.0, 131.0], bend: 2.2, seconds: 0.3 }
  :accordion => Noise { pitches: [220.0, 262.0, 311.0, 370.0], bend: 0.85, seconds: 1.2, is_reedy: true }
  :tuba      => Noise { pitches: [98.0], bend: 0.55, seconds: 0.7, is_reedy: true }
  :gnome     => Noise { pitches: [83.0, 127.0, 419.0], bend: 0.4, seconds: 0.2, is_reedy: true }
  :teapot    => Noise { pitches: [2093.0, 2794.0, 3520.0], bend: 0.98, seconds: 0.7 }
  :duck      => Noise { pitches: [880.0], bend: 1.9, seconds: 0.4, is_reedy: true }
}

live setting = storage.slot("switchman.sound", false)
pub live is_on = @setting.value

var audio: AudioContext? = none

pub fn toggle() { @setting.set(not @is_on) }

// Some browsers only allow sound to start during a click, which is well before the crash.
pub fn warm_up() {
  if @is_on and @audio is none and window.supports("AudioContext") { @audio = AudioContext() }
}

pub fn crash(thing: Thing) {
  context = @audio else return
  if not @is_on { return }

  noise = noise_of(thing)
  (start, end) = (context.current_time, context.current_time + noise.seconds)
  volume = GainNode(context)
  volume.gain.set_value_at_time(0.25 / F64(noise.pitches.size), start)
  volume.gain.exponential_ramp_to_value_at_time(0.002, end)
  volume.connect(context.destination)
  for pitch in noise.pitches {
    tone = OscillatorNode(context, type: if noise.is_reedy { :sawtooth } else { :triangle })
    tone.frequency.set_value_at_time(pitch, start)
    tone.frequency.exponential_ramp_to_value_at_time(pitch * noise.bend, end)
    tone.connect(volume)
    tone.start(start)
    tone.stop(end)
  }
}
