// Makes the sound of each beat out of oscillators.
import browser
import random
import ./floors { top_floor }
import ./music { Beat, Ring, WindowNote }
import ./pitch { hertz }

const chime_level = 0.2
const passing_level = 0.05
const window_level = 0.036

// These are time constants, in seconds. A window swells slowly, but is silent within a beat.
const window_swell = 0.3
const window_fade = 0.02

const echo_seconds = 2.2

// One of the sine waves in a bell. `ratio` multiplies the note's frequency.
data Partial { ratio: F64, level: F64, seconds: F64 }

// Each car has its own bell, and its own place between the speakers.
data Bell { pan: F64, partials: List<Partial> }

const bells: List<Bell> = [
  Bell {
    pan: -0.3,
    partials: [partial(1.0, 1.0, 2.0), partial(2.0, 0.2, 0.9), partial(4.0, 0.2, 0.4)],
  },
  Bell {
    pan: 0.4,
    partials: [partial(1.0, 0.85, 1.7), partial(3.0, 0.28, 0.8), partial(5.4, 0.08, 0.3)],
  },
  Bell {
    pan: 0.05,
    partials: [partial(1.0, 1.1, 0.9), partial(4.0, 0.35, 0.2), partial(9.2, 0.08, 0.06)],
  },
]

fn partial(ratio: F64, level: F64, seconds: F64) -> Partial { Partial { ratio, level, seconds } }

// A window's oscillators always run, and only its volume says whether it's heard.
type Drone { tones: List<OscillatorNode>, volume: GainNode }

// There's a panner for each bell, and a drone for each apartment.
pub type Synth { context: BaseAudioContext, panners: List<StereoPannerNode>, drones: List<Drone> }

pub fn Synth.new(context: BaseAudioContext) -> Synth {
  limiter = DynamicsCompressorNode(context, threshold: -10, knee: 8, ratio: 8)
  limiter.connect(context.destination)
  echo = stairwell(context, limiter)

  var synth = Synth { context, panners: [], drones: [] }
  for bell in bells {
    panner = StereoPannerNode(context, pan: bell.pan)
    panner.connect(limiter)
    panner.connect(echo)
    synth.panners.push(panner)
  }

  // The windows get no echo, which would let one be heard after it had gone dark.
  for _ in 1..=top_floor { synth.drones.push(Drone(context, limiter)) }
  synth
}

// `time` is on the context's clock.
pub fn Synth.play(self, beat: Beat, time: F64) {
  for chime in beat.chimes { @chime(chime, time) }
  for pass in beat.passes { @strike(pass, partial(1.0, 1.0, 0.4), passing_level, time) }
  @hold(beat.chord, time)
}

pub fn Synth.chime(self, ring: Ring, time: F64) {
  for part in bells[ring.car].partials { @strike(ring, part, chime_level, time) }
}

fn Synth.strike(self, ring: Ring, part: Partial, level: F64, time: F64) {
  tone = OscillatorNode(@context, frequency: hertz(ring.pitch) * part.ratio)
  volume = GainNode(@context, gain: 0)
  volume.gain.set_value_at_time(0, time)
  volume.gain.linear_ramp_to_value_at_time(level * part.level, time + 0.004)
  volume.gain.exponential_ramp_to_value_at_time(0.0002, time + part.seconds)
  tone.connect(volume).connect(@panners[ring.car])
  tone.start(time)
  tone.stop(time + part.seconds)
}

// Sounds just these windows from `time` on, whatever was planned before.
pub fn Synth.hold(self, chord: [WindowNote], time: F64) {
  for at, drone in @drones {
    drone.volume.gain.cancel_scheduled_values(time)
    if chord.first_where(note => note.floor == at + 1) is some(note) {
      for tone in drone.tones { tone.frequency.set_value_at_time(hertz(note.pitch), time) }
      drone.volume.gain.set_target_at_time(window_level, time, window_swell)
    } else {
      drone.volume.gain.set_target_at_time(0, time, window_fade)
    }
  }
}

// The second tone is quieter and a little sharp, so that the note shimmers without dying away.
fn Drone.new(context: BaseAudioContext, output: AudioNode) -> Drone {
  volume = GainNode(context, gain: 0)
  volume.connect(BiquadFilterNode(context, frequency: 1800)).connect(output)
  main = OscillatorNode(context, type: :triangle)
  shimmer = OscillatorNode(context, type: :sawtooth, detune: 5)
  main.connect(volume)
  shimmer.connect(GainNode(context, gain: 0.25)).connect(volume)
  main.start()
  shimmer.start()
  Drone { tones: [main, shimmer], volume }
}

// An echo that's made from fading noise.
fn stairwell(context: BaseAudioContext, output: AudioNode) -> AudioNode {
  length =
    (echo_seconds * context.sample_rate).to_int() else panic("a sample rate is a small number")
  impulse = context.create_buffer(2, length, context.sample_rate)
  var rng = random.new(1)
  for channel in 0..2 {
    var noise = List<F32>()
    for i in 0..length {
      noise.push(F32((2.0 * rng.float() - 1.0) * (-6.0 * F64(i) / F64(length)).exp()))
    }

    impulse.copy_to_channel(noise, channel)
  }

  echo = ConvolverNode(context, buffer: impulse)
  echo.connect(GainNode(context, gain: 0.55)).connect(output)
  echo
}
