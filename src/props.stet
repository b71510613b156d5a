// The sounds that aren't voices: shutters and water.
import math { pi, tau }
import random { Rng }
import ./sound { Lowpass, Resonator, blend, noise, sample_rate, samples_per_ms }

const shutter_ms = 450
pub const lap_ms = 1500

// The notes that a wooden panel rings at, in Hz.
const panel_modes = [128.0, 207.0, 331.0, 498.0, 770.0, 1190.0, 1830.0, 2750.0]

// Two leaves hit the wall one after the other, and their slats rattle. No two shutters are the same
// size.
pub fn shutter(loudness: F64, edit rng: Rng) -> List<F64> {
  var clip = List.filled(shutter_ms * samples_per_ms, 0.0)
  tuning = blend(0.8, 1.35, rng.float())
  second_ms = rng.between(55, 105)
  knock(edit clip, 0, tuning, loudness, edit rng)
  knock(edit clip, second_ms, 1.12 * tuning, 0.8 * loudness, edit rng)
  for rattle in 1..=3 {
    strength = 0.2 * loudness / F64(rattle)
    knock(edit clip, second_ms + 32 * rattle + rng.below(10), 1.9 * tuning, strength, edit rng)
  }

  clip
}

fn knock(edit clip: [F64], at_ms: Size, tuning: F64, loudness: F64, edit rng: Rng) {
  edit rest = clip[at_ms * samples_per_ms..]
  for hz in panel_modes {
    strength = 0.22 * loudness * blend(0.5, 1.0, rng.float())
    ring(edit rest, hz * tuning * blend(0.95, 1.05, rng.float()), 0.0, 22.0 + hz / 14.0, strength)
  }

  var crack = Lowpass(4000.0)
  for at, edit sample in rest {
    sample += loudness * crack.pass(noise(edit rng)) * (-170.0 * seconds(at)).exp()
  }
}

// One small wave against the stone: a soft slosh, and then a few bubbles.
pub fn lap(loudness: F64, edit rng: Rng) -> List<F64> {
  size = lap_ms * samples_per_ms
  var wash = Resonator(blend(350.0, 800.0, rng.float()), 600.0), rumble = Lowpass(150.0)
  var clip = List.filled_by(size, at => {
    slosh = wash.pass(noise(edit rng))
    swell = (pi * (F64(at) / F64(size)).sqrt()).sin().powi(4)
    loudness * swell * (slosh - rumble.pass(slosh))
  })

  for _ in 0..rng.between(5, 12) {
    hz = 350.0 * (2.0 * rng.float()).exp2()
    strength = loudness * blend(0.25, 1.1, rng.float().powi(2))
    ring(edit clip[rng.between(200, 900) * samples_per_ms..], hz, 9.0, 20.0 + hz / 25.0, strength)
  }

  clip
}

// Adds a tone that dies away at `decay` nepers a second. `rise` is how fast its pitch climbs, which
// is what makes a bubble sound wet.
fn ring(edit clip: [F64], hz: F64, rise: F64, decay: F64, loudness: F64) {
  for at, edit sample in clip {
    time = seconds(at)
    if decay * time > 9.0 { return }  // It's 78 dB down by now.
    sample += loudness * (-decay * time).exp() * (tau * hz * time * (1.0 + 0.5 * rise * time)).sin()
  }
}

fn seconds(samples: Int) -> F64 { F64(samples) / F64(sample_rate) }
