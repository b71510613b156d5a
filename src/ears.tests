// Ways for a test to listen to a clip.
import math { tau }

const rate = 24_000.0

// How many semitones above its register's tonic each level of `higher` is, written out by hand.
pub const heights = [0, 7, 10, 14, 17, 21, 24]

pub fn between(clip: [F64], from_ms: Int, to_ms: Int) -> [F64] { clip[from_ms * 24..to_ms * 24] }

pub fn level(clip: [F64]) -> F64 { (clip.sum(x => x * x) / F64(clip.size)).sqrt() }

pub fn peak(clip: [F64]) -> F64 { clip.map(x => x.abs()).max_by(x => x) else 0.0 }

const longest_lag = 400

// How badly the clip fits a delayed copy of itself. Each misfit is a share of the mean so far,
// since any sound fits itself at a short enough lag.
fn misfit_by_lag(clip: [F64]) -> List<F64> {
  var misfits: List<F64> = [1.0], total = 0.0
  for lag in 1..longest_lag {
    var misfit = 0.0
    for at in 0..clip.size - longest_lag {
      gap = clip[at] - clip[at + lag]
      misfit += gap * gap
    }

    total += misfit
    misfits.push(misfit * F64(lag) / total)
  }

  misfits
}

// How much of the clip is breath or rasp that doesn't repeat, in dB.
pub fn roughness(clip: [F64]) -> F64 {
  10.0 * (misfit_by_lag(clip)[16..].min_by(x => x) else panic("there are lags")).log10()
}

// Returns a MIDI pitch, from the shortest lag at which the clip nearly repeats.
pub fn pitch(clip: [F64]) -> F64 {
  // The treble rings at its own rate, and doesn't repeat at a whole number of samples.
  var smooth = copy clip
  smooth[0] = 0.0
  for at in 1..smooth.size { smooth[at] = 0.05 * smooth[at] + 0.95 * smooth[at - 1] }

  misfits = misfit_by_lag(smooth)
  best = misfits[16..].min_by(x => x) else panic("there are lags")
  var lag = 16
  while misfits[lag] > best + 0.15 { lag += 1 }
  while lag + 2 < longest_lag and misfits[lag + 1] < misfits[lag] { lag += 1 }

  // At high C, one sample is most of a semitone, so find the bottom of the dip between them.
  (before, here, after) = (misfits[lag - 1], misfits[lag], misfits[lag + 1])
  period = F64(lag) + (0.5 * (before - after) / (before - 2.0 * here + after)).clamp(-0.5, 0.5)
  69.0 + 12.0 * (rate / period / 440.0).log2()
}

// Returns the energy between two frequencies, in dB on an arbitrary scale.
pub fn band(clip: [F64], from_hz: Int, to_hz: Int) -> F64 {
  var energy = 0.0
  for hz in from_hz..to_hz by 20 {
    var real = 0.0, imaginary = 0.0
    for at, sample in clip {
      window = 1.0 - (tau * F64(at) / F64(clip.size)).cos()
      angle = tau * F64(hz * at) / rate
      real += window * sample * angle.cos()
      imaginary += window * sample * angle.sin()
    }

    energy += real * real + imaginary * imaginary
  }

  10.0 * energy.log10()
}

// How much of the energy around a note's first three harmonics is within a semitone of them. Unlike
// `pitch`, this isn't fooled by a quieter voice that sings in harmony.
pub fn share_at(clip: [F64], note: Int) -> F64 {
  hz = (440.0 * (F64(note - 69) / 12.0).exp2()).to_int() else panic("not a note")
  energy =
    [1, 2, 3].sum(n => 10.0.pow(band(clip, n * hz * 94 / 100, n * hz * 106 / 100 + 10) / 10.0))
  energy / 10.0.pow(band(clip, hz * 3 / 4, hz * 7 / 2) / 10.0)
}
