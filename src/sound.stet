// The units and filters that every sound is made with. A clip is a list of samples, where 1 is as
// loud as the file can hold.
import math { pi, tau }
import random { Rng }

// Nothing in a voice matters above 12 kHz, and a throat needs a resonance for every kHz up to half
// of this rate.
pub const samples_per_ms = 24
pub const sample_rate = samples_per_ms * 1000

// Pitches are MIDI note numbers, so 60 is middle C and each step is a semitone.
pub fn hertz(pitch: F64) -> F64 { 440.0 * ((pitch - 69.0) / 12.0).exp2() }

pub fn blend(from: F64, to: F64, share: F64) -> F64 { from + (to - from) * share }

pub fn noise(edit rng: Rng) -> F64 { 2.0 * rng.float() - 1.0 }

// Rings at one frequency, and passes those far below it unchanged.
pub type Resonator { b: F64 = 0.0, c: F64 = 0.0, last: F64 = 0.0, before_last: F64 = 0.0 }

pub fn Resonator.new(hz: F64, bandwidth: F64) -> Resonator {
  var resonator = Resonator {}
  resonator.tune(hz, bandwidth)
  resonator
}

pub fn Resonator.tune(edit self, hz: F64, bandwidth: F64) {
  radius = (-pi * bandwidth / F64(sample_rate)).exp()
  @b = 2.0 * radius * (tau * hz / F64(sample_rate)).cos()
  @c = -radius * radius
}

pub fn Resonator.pass(edit self, sample: F64) -> F64 {
  out = (1.0 - @b - @c) * sample + @b * @last + @c * @before_last
  @before_last = @last
  @last = out
  out
}

// Dulls what's above its cutoff, by 6 dB an octave.
pub type Lowpass { share: F64, last: F64 = 0.0 }

pub fn Lowpass.new(cutoff: F64) -> Lowpass {
  Lowpass { share: 1.0 - (-tau * cutoff / F64(sample_rate)).exp() }
}

pub fn Lowpass.pass(edit self, sample: F64) -> F64 {
  @last += @share * (sample - @last)
  @last
}

// What the two ears hear at one instant.
pub data Stereo { left: F64 = 0.0, right: F64 = 0.0 }
