// Makes the noises, from oscillators alone.
import browser
import storage
import ./drawing/pen { quirk }
import ./noises { Noise }
import ./rules/dog { Dog }

live muting = storage.slot("muted", false)
pub live is_muted = @muting.value

// Everything goes through a compressor, so that a full chorus doesn't clip.
data Rig { context: AudioContext, output: DynamicsCompressorNode }

// A browser allows sound only after a press, so this is made for your first baa.
var rig: Rig? = none

pub fn toggle() { @muting.set(not @is_muted) }

pub fn play(noise: Noise) {
  if @is_muted { return }
  ready = set_up() else return

  // Until sound is allowed only your own baa waits, or they'd all come out together.
  if ready.context.state != :running and noise != :your_baa { return }
  match noise {
    :your_baa => ready.baa(390.0, 0.3, 0.5)
    :baa(sheep) => ready.baa(165.0 + 200.0 * quirk(sheep), 0.11, 0.6 + 0.5 * quirk(sheep + 3))
    :echo => ready.baa(120.0, 0.2, 1.3)
    :vote(number) => ready.knock(330.0 * 2.0.pow(F64(number) / 36.0), 1.0, 0.07, 0.14)
    :spoiled => ready.knock(130.0, 0.7, 0.1, 0.08)
    :stamp => ready.knock(140.0, 0.3, 0.6, 0.25, delay: 0.15)
    :bark(dog) => for delay in [0.0, 0.22] {
      ready.knock(bark_pitch(dog), 0.45, 0.35, 0.18, delay: delay)
    }
  }
}

// A finger allows sound only as it lifts, which is after your first baa has been made.
pub action wake() {
  restart if running

  context = @rig?.context else return
  await context.resume()
}

table bark_pitch(dog: Dog) -> F64 {
  :collie    => 480.0
  :old_dog   => 230.0
  :puppy     => 980.0
  :dachshund => 370.0
  :poodle    => 700.0
}

fn set_up() -> Rig? {
  if @rig is none and window.supports("AudioContext") {
    context = AudioContext()
    output = DynamicsCompressorNode(context)
    output.connect(context.destination)
    @rig = Rig { context, output }
  }

  @rig
}

// A baa is a buzz with a quaver in it, through a filter that opens from "b" to "aa".
fn Rig.baa(self, pitch: F64, loudness: F64, seconds: F64) {
  now = @context.current_time
  throat = OscillatorNode(@context, type: :sawtooth)
  throat.frequency.set_value_at_time(pitch * 1.06, now)
  throat.frequency.linear_ramp_to_value_at_time(pitch * 0.92, now + seconds)

  mouth = BiquadFilterNode(@context, type: :lowpass, q: 9.0)
  mouth.frequency.set_value_at_time(300.0, now)
  mouth.frequency.exponential_ramp_to_value_at_time(1500.0, now + 0.08)

  quaver = OscillatorNode(@context, frequency: 7.0 + pitch / 110.0)
  depth = GainNode(@context, gain: 0.4)
  tremble = GainNode(@context, gain: 0.6)
  quaver.connect(depth)
  depth.connect(tremble.gain)

  throat.connect(mouth)
  mouth.connect(tremble)
  tremble.connect(@envelope(now, loudness, 0.05, seconds))
  for source in [throat, quaver] {
    source.start(now)
    source.stop(now + seconds)
  }
}

// A short note, whose pitch is multiplied by `slide` as it goes.
fn Rig.knock(self, pitch: F64, slide: F64, loudness: F64, seconds: F64, delay: F64 = 0.0) {
  start = @context.current_time + delay
  tone = OscillatorNode(@context, type: :triangle)
  tone.frequency.set_value_at_time(pitch, start)
  tone.frequency.exponential_ramp_to_value_at_time(pitch * slide, start + seconds)
  tone.connect(@envelope(start, loudness, 0.005, seconds))
  tone.start(start)
  tone.stop(start + seconds)
}

fn Rig.envelope(self, start: F64, loudness: F64, attack: F64, seconds: F64) -> GainNode {
  volume = GainNode(@context, gain: 0.0)
  volume.gain.set_value_at_time(0.0, start)
  volume.gain.linear_ramp_to_value_at_time(loudness, start + attack)
  volume.gain.linear_ramp_to_value_at_time(0.0, start + seconds)
  volume.connect(@output)
  volume
}
