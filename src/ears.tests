// Ways for a test to listen to a clip.
import math { tau }

const rate = 24_000.0

pub fn between(clip: [F64], from_ms: Int, to_ms: Int) -> [F64] { clip[from_ms * 24..to_ms * 24] }

pub fn level(clip: [F64]) -> F64 { (clip.sum(x => x * x) / F64(clip.size)).sqrt() }

pub fn peak(clip: [F64]) -> F64 { clip.map(x => x.abs()).max_by(x => x) else 0.0 }

// Returns a MIDI pitch, from the shortest lag at which the clip nearly repeats.
pub fn pitch(clip: [F64]) -> F64 {
  longest_lag = 400
  misfits = List.filled_by(longest_lag, lag => {
    var misfit = 0.0
    for at in 0..clip.size - longest_lag { misfit += (clip[at] - clip[at + lag]).powi(2) }
    misfit / (2.0 * F64(clip.size - longest_lag) * level(clip).powi(2))
  })

  best = misfits[16..].min_by(x => x) else panic("there are lags")
  var lag = 16
  while misfits[lag] > best + 0.2 { lag += 1 }
  while lag + 1 < longest_lag and misfits[lag + 1] < misfits[lag] { lag += 1 }
  69.0 + 12.0 * (rate / F64(lag) / 440.0).log2()
}

// Returns the energy between two frequencies, in dB on an arbitrary scale.
pub fn band(clip: [F64], from_hz: Int, to_hz: Int) -> F64 {
  var energy = 0.0
  for hz in from_hz..to_hz by 20 {
    var real = 0.0, imaginary = 0.0
    for at, sample in clip {
      window = 1.0 - (tau * F64(at) / F64(clip.size)).cos()
      angle = tau * F64(hz * at) / rate
      real += window * sample * angle.cos()
      imaginary += window * sample * angle.sin()
    }

    energy += real * real + imaginary * imaginary
  }

  10.0 * energy.log10()
}
