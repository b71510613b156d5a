// Turns gestures into sound the way that a person does: vocal folds buzz, and a mouth filters them.
import math { tau }
import random { Rng }
import ./sound { Lowpass, Resonator, blend, hertz, noise, sample_rate, samples_per_ms }
import ./syllables { Mouth }
import ./throats { Throat, Timbre }

// What a throat aims for during a stretch of time. It takes a moment to get there, which is what
// joins gestures into speech.
pub data Gesture {
  ms: Size,
  mouth: Mouth,
  pitch: F64,
  loudness: F64,       // The RMS level of the sound.
  slide: F64 = 0.0,    // How many semitones the pitch has moved by the end.
  swell: F64 = 1.0,    // What the loudness has been multiplied by at the end.
  voicing: F64 = 1.0,  // From a whisper at 0 to a full voice at 1.
  song: F64 = 0.0,     // From speech at 0 to opera at 1.
  muffle: F64 = 0.0,   // From an open mouth at 0 to a shut one at 1.
}

// The time that a voice takes to die away after its last gesture.
pub const release_ms = 60

// Where the throat really is during one millisecond.
type Pose { mouth: Mouth, pitch: F64, loudness: F64, voicing: F64, song: F64, muffle: F64 }

pub fn utter(throat: Throat, gestures: [Gesture], edit rng: Rng) -> List<F64> {
  poses = follow(gestures)
  var folds = Folds { timbre: throat.timbre }, tract = Tract(throat), clip = List<F64>()
  for pose in poses {
    folds.tune(pose, edit rng)
    tract.tune(pose)
    for _ in 0..samples_per_ms { clip.push(tract.pass(folds.next(pose, edit rng))) }
  }

  set_loudness(edit clip, poses)
  clip
}

// Returns a pose for each millisecond.
fn follow(gestures: [Gesture]) -> List<Pose> {
  var poses = List<Pose>()
  last = gestures.last() else return poses
  release = Gesture { ..last, ms: release_ms, pitch: last.pitch + last.slide, loudness: 0.0 }

  // Chasing a pose that is itself chasing the aim rounds off the start of each move too.
  var leading = Pose { ..gestures[0].aim(0.0), loudness: 0.0 }, pose = leading
  for gesture in gestures + [release] {
    for ms in 0..gesture.ms {
      leading = leading.toward(gesture.aim(F64(ms) / F64(gesture.ms)))
      pose = pose.toward(leading)
      poses.push(pose)
    }
  }

  poses
}

fn Gesture.aim(self, progress: F64) -> Pose {
  Pose {
    mouth: @mouth,
    pitch: @pitch + @slide * progress,
    loudness: @loudness * blend(1.0, @swell, progress),
    voicing: @voicing,
    song: @song,
    muffle: @muffle,
  }
}

// Moves for one millisecond. Lips open faster than a tongue travels.
fn Pose.toward(self, aim: Pose) -> Pose {
  Pose {
    mouth: @mouth.toward(aim.mouth, 0.09),
    pitch: blend(@pitch, aim.pitch, 0.09),
    loudness: blend(@loudness, aim.loudness, 0.2),
    voicing: blend(@voicing, aim.voicing, 0.25),
    song: blend(@song, aim.song, 0.025),
    muffle: blend(@muffle, aim.muffle, 0.25),
  }
}

type Folds {
  timbre: Timbre,
  phase: F64 = 0.0,  // How far through the current pulse they are, from 0 to 1.
  step: F64 = 0.0,   // How far the phase moves in a sample.
  wobble_phase: F64 = 0.0,
  drift: F64 = 0.0,     // A slow random wander of the pitch, in semitones.
  jitter: F64 = 1.0,    // This pulse's error in rate.
  strength: F64 = 1.0,  // This pulse's height.
  hiss: Lowpass = Lowpass(2500.0),
}

fn Folds.tune(edit self, pose: Pose, edit rng: Rng) {
  @drift = 0.985 * @drift + 0.035 * noise(edit rng)
  @wobble_phase += @timbre.wobble * (1.0 + 0.5 * @drift) / 1000.0
  depth = max(@timbre.quaver, 0.6 * pose.song)
  @step = hertz(pose.pitch + @drift + depth * (tau * @wobble_phase).sin()) / F64(sample_rate)
}

// Returns the slope of the airflow: a smooth hump while the folds are open, and a snap as they
// shut.
fn Folds.next(edit self, pose: Pose, edit rng: Rng) -> F64 {
  @phase += @step * @jitter
  if @phase >= 1.0 {
    @phase -= 1.0
    @jitter = 1.0 + (0.004 + 0.04 * @timbre.rasp) * noise(edit rng)

    // The weak pulses have to come at random. If they took turns, the note would drop an octave.
    luck = noise(edit rng)
    @strength = 1.0 + 0.05 * luck - if luck < 0.0 { @timbre.rasp } else { 0.0 }
  }

  opened = max(0.0, 1.0 - (1.0 - @phase) / @timbre.openness)
  buzz = @strength * (opened * (2.0 - 3.0 * opened) + snap_rounding(@phase, @step))
  leak = @timbre.air * (1.0 - 0.5 * pose.song) * (0.3 + opened)

  // A low note has fewer snaps in a second, so the same breath would drown it.
  breath = 4.0 * @step.sqrt() * @hiss.pass(noise(edit rng))
  blend(0.6 * breath, buzz + leak * breath, pose.voicing)
}

// Spreads the snap over the two samples beside it, or high notes would alias (a polyBLEP).
fn snap_rounding(phase: F64, step: F64) -> F64 {
  if phase < step { return -0.5 * (1.0 - phase / step).powi(2) }
  if phase > 1.0 - step { return 0.5 * (1.0 - (1.0 - phase) / step).powi(2) }
  0.0
}

// The tube from the folds to the lips, as a chain of resonances.
// `ring` is beside the chain and not in it, so that even a dark vowel has something to carry it.
type Tract {
  throat: Throat,
  edge: Lowpass,
  formants: List<Resonator>,
  ring: Resonator,
  ring_share: F64 = 0.0,
}

// The first five resonances move. The others stand evenly up to the top of the spectrum, as a
// tube's do, and without them the voice would sound as if it came through a wall.
fn Tract.new(throat: Throat) -> Tract {
  top = F64(sample_rate) / 2.0
  lowest = 5000.0 * throat.size()
  count = ((top - lowest) / (1000.0 * throat.size())).round().to_int() else panic("a real size")
  var formants = List.filled(5, Resonator(500.0, 100.0))  // Each pose retunes these.
  for at in 0..count {
    formants.push(Resonator(blend(lowest, top, (F64(at) + 0.5) / F64(count)), 900.0))
  }

  ring = Resonator(2800.0 * throat.size(), 380.0)
  Tract { throat, edge: Lowpass(throat.timbre.edge), formants, ring }
}

fn Tract.tune(edit self, pose: Pose) {
  size = @throat.size()
  damping = @throat.timbre.damping * blend(2.2, 1.0, pose.voicing)

  // On a high note, a singer drops the jaw to keep the first resonance above the pitch.
  f1 = max(pose.mouth.f1 * size, 1.08 * hertz(pose.pitch))
  f2 = max(pose.mouth.f2 * size, f1 + 250.0)

  // They widen as the harmonics spread out, or just one would whistle above the rest.
  @formants[0].tune(f1, (40.0 + 0.45 * hertz(pose.pitch)) * damping)
  @formants[1].tune(f2, (70.0 + 0.25 * hertz(pose.pitch)) * damping)
  @formants[2].tune(pose.mouth.f3 * size, 150.0 * damping)

  // Pulling the next two down toward the third gives a trained voice its ring.
  @formants[3].tune(blend(3500.0, 3100.0, pose.song) * size, 220.0 * damping)
  @formants[4].tune(blend(4500.0, 4100.0, pose.song) * size, 350.0 * damping)
  @ring_share = max(@throat.timbre.twang, 0.5 * pose.song)
}

// The highest resonance goes first. Retuning a low one makes a tiny step, which the high ones would
// amplify into a click if they came after it.
fn Tract.pass(edit self, buzz: F64) -> F64 {
  source = @edge.pass(buzz)
  var sample = source
  for at in reverse 0..@formants.size { sample = @formants[at].pass(sample) }
  sample + @ring_share * (@ring.pass(source) - source)
}

// A note that lands on a resonance comes out many times louder than its neighbor. This measures
// the level around each millisecond, and replaces it with the pose's.
fn set_loudness(edit clip: [F64], poses: [Pose]) {
  powers = List.filled_by(poses.size, ms => {
    clip[ms * samples_per_ms..(ms + 1) * samples_per_ms].sum(x => x * x) / F64(samples_per_ms)
  })

  var lips = Lowpass(500.0), gain = 0.0
  for ms, pose in poses {
    next_gain = pose.loudness / mean_around(powers, ms).sqrt()
    for at in 0..samples_per_ms {
      edit sample = clip[ms * samples_per_ms + at]
      sample *= blend(gain, next_gain, F64(at) / F64(samples_per_ms))
      sample = blend(sample, lips.pass(sample), pose.muffle)
    }

    gain = next_gain
  }
}

// A weighted mean, wide enough to span two pulses of the deepest voice.
fn mean_around(values: [F64], center: Int) -> F64 {
  reach = 25
  var total = 0.0, weights = 0.0
  for at in max(0, center - reach)..min(values.size, center + reach + 1) {
    weight = F64(reach + 1 - (at - center).abs())
    total += weight * values[at]
    weights += weight
  }

  total / weights
}
