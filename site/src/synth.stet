// Makes the sound of each beat out of oscillators.
import browser
import random
import ./music { Beat, Ring, WindowNote }
import ./pitch { Pitch, hertz }

const chime_level = 0.2
const passing_level = 0.05
const window_level = 0.036

// These are time constants, in seconds. A window swells slowly, but is silent within a beat.
const window_swell = 0.3
const window_fade = 0.02

const echo_seconds = 2.2

// One of the sine waves in a bell. `ratio` multiplies the note's frequency.
data Partial { ratio: F64, level: F64, seconds: F64 }

// Each car has its own bell, and its own place between the speakers.
data Bell { pan: F64, partials: List<Partial> }

const bells: List<Bell> = [
  Bell {
    pan: -0.3,
    partials: [partial(1.0, 1.0, 2.0), partial(2.0, 0.2, 0.9), partial(4.0, 0.2, 0.4)],
  },
  Bell {
    pan: 0.4,
    partials: [partial(1.0, 0.85, 1.7), partial(3.0, 0.28, 0.8), partial(5.4, 0.08, 0.3)],
  },
  Bell {
    pan: 0.05,
    partials: [partial(1.0, 1.1, 0.9), partial(4.0, 0.35, 0.2), partial(9.2, 0.08, 0.06)],
  },
]

fn partial(ratio: F64, level: F64, seconds: F64) -> Partial { Partial { ratio, level, seconds } }

// There's a panner for each bell, and a drone for each pitch that has been held. Windows with the
// same pitch share a drone, since two could be out of step and cancel each other.
pub type Synth {
  context: BaseAudioContext,
  limiter: DynamicsCompressorNode,
  panners: List<StereoPannerNode> = [],
  drones: Map<Pitch, GainNode> = Map(),
  last_chord: List<WindowNote> = [],
}

pub fn Synth.new(context: BaseAudioContext) -> Synth {
  limiter = DynamicsCompressorNode(context, threshold: -10, knee: 8, ratio: 8)
  limiter.connect(context.destination)
  echo = stairwell(context, limiter)

  var synth = Synth { context, limiter }
  for bell in bells {
    panner = StereoPannerNode(context, pan: bell.pan)
    panner.connect(limiter)
    panner.connect(echo)
    synth.panners.push(panner)
  }

  synth
}

// `time` is on the context's clock.
pub fn Synth.play(edit self, beat: Beat, time: F64) {
  for chime in beat.chimes { @chime(chime, time) }
  for pass in beat.passes { @strike(pass, partial(1.0, 1.0, 0.4), passing_level, time) }
  @hold(beat.chord, time)
}

pub fn Synth.chime(self, ring: Ring, time: F64) {
  for part in bells[ring.car].partials { @strike(ring, part, chime_level, time) }
}

fn Synth.strike(self, ring: Ring, part: Partial, level: F64, time: F64) {
  tone = OscillatorNode(@context, frequency: hertz(ring.pitch) * part.ratio)
  volume = GainNode(@context, gain: 0)
  volume.gain.set_value_at_time(0, time)
  volume.gain.linear_ramp_to_value_at_time(level * part.level, time + 0.004)
  volume.gain.exponential_ramp_to_value_at_time(0.0002, time + part.seconds)
  tone.connect(volume).connect(@panners[ring.car])
  tone.start(time)
  tone.stop(time + part.seconds)
}

// Sounds just these windows from `time` on, whatever was planned before.
pub fn Synth.hold(edit self, chord: [WindowNote], time: F64) {
  // The windows get no echo, which would let one be heard after it had gone dark.
  for note in chord {
    if not @drones.has(note.pitch) { @drones[note.pitch] = drone(@context, note.pitch, @limiter) }
  }

  for pitch, volume in @drones {
    windows = chord.filter(note => note.pitch == pitch)
    swells = not windows.is_empty() and not windows.any(note => @is_retuned(note))

    // Each window adds as much power as it would at a pitch of its own.
    level = window_level * F64(windows.size).sqrt()
    volume.gain.cancel_scheduled_values(time)
    volume.gain.set_target_at_time(level, time, if swells { window_swell } else { window_fade })
  }

  @last_chord = copy chord
}

// A window that was already lit takes up its new pitch as quickly as the old one fades.
fn Synth.is_retuned(self, note: WindowNote) -> Bool {
  @last_chord.any(last => last.floor == note.floor and last.pitch != note.pitch)
}

// A drone's oscillators always run, and only the volume that's returned says whether it's heard.
// The second tone is quieter and a little sharp, so that the note shimmers without dying away.
fn drone(context: BaseAudioContext, pitch: Pitch, output: AudioNode) -> GainNode {
  volume = GainNode(context, gain: 0)
  volume.connect(BiquadFilterNode(context, frequency: 1800)).connect(output)
  main = OscillatorNode(context, type: :triangle, frequency: hertz(pitch))
  shimmer = OscillatorNode(context, type: :sawtooth, frequency: hertz(pitch), detune: 5)
  main.connect(volume)
  shimmer.connect(GainNode(context, gain: 0.25)).connect(volume)
  main.start()
  shimmer.start()
  volume
}

// An echo that's made from fading noise.
fn stairwell(context: BaseAudioContext, output: AudioNode) -> AudioNode {
  length =
    (echo_seconds * context.sample_rate).to_int() else panic("a sample rate is a small number")
  impulse = context.create_buffer(2, length, context.sample_rate)
  var rng = random.new(1)
  for channel in 0..2 {
    var noise = List<F32>()
    for i in 0..length {
      noise.push(F32((2.0 * rng.float() - 1.0) * (-6.0 * F64(i) / F64(length)).exp()))
    }

    impulse.copy_to_channel(noise, channel)
  }

  echo = ConvolverNode(context, buffer: impulse)
  echo.connect(GainNode(context, gain: 0.55)).connect(output)
  echo
}
