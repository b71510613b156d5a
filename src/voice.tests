import ./ears
import ./syllables { Vowel }
import ./throats { Register }

fn held(timbre: Timbre, register: Register, vowel: Vowel, pitch: Int, seed: Int = 1) -> List<F64> {
  var rng = random.new(seed)
  gesture = Gesture { ms: 400, mouth: vowel.mouth, pitch: F64(pitch), loudness: 0.1 }
  utter(Throat { timbre, register, pitch: register.tonic - 1 }, [gesture], edit rng)
}

test "a voice sings the pitch that it's given" {
  pitch = each(40, 52, 67, 79)
  clip = held(each(Timbre.plain, :reedy, :booming, :breathless), :low, :ah, pitch)
  expect ears.pitch(ears.between(clip, 200, 260)).is_near(F64(pitch), 0.6)
}

// A throat that quavers may be that much further off.
test "every throat sings every note of its range, and not an octave away" {
  timbre = each(Timbre.all)
  register = each(Register.all)
  vowel = each(Vowel.ah, :ee, :oo)
  for step in [-9, -5, -1, 3, 7, 10, 14, 17, 21, 24] {
    pitch = register.tonic + step
    heard = ears.pitch(ears.between(held(timbre, register, vowel, pitch), 200, 300))
    expect heard.is_near(F64(pitch), 0.6 + timbre.quaver)
  }
}

test "every throat is as loud as it's asked to be, whatever the note" {
  clip = held(each(Timbre.all), each(Register.all), each(Vowel.ah, :ee, :oo), each(43, 62, 84))
  expect ears.level(ears.between(clip, 100, 400)).is_near(0.1, 0.005)
}

test "a voice starts and stops without a click" {
  clip = held(each(Timbre.all), :high, :ah, 60)
  expect clip.size == (400 + release_ms) * 24
  expect ears.peak(clip[..12]) < 0.01 and ears.peak(clip.last_items(24)) < 0.001
}

test "ah has its weight in the middle of the spectrum, and ee at the two ends" {
  ah = held(:plain, :low, :ah, 45)
  ee = held(:plain, :low, :ee, 45)
  expect band(ah, 600, 1300) > band(ee, 600, 1300) + 12.0
  expect band(ee, 200, 400) > band(ah, 200, 400) + 3.0
  expect band(ee, 2000, 2300) > band(ah, 2000, 2300) + 6.0
}

test "a reedy throat is much brighter than a booming one" {
  reedy = held(:reedy, :low, :ah, 45)
  booming = held(:booming, :low, :ah, 45)
  expect band(reedy, 2000, 5000) > band(booming, 2000, 5000) + 6.0
}

// What a listener could know a throat by, measured from one held note. `spectrum` and `roughness`
// are in dB, and `shake` is how far the pitch ranges, in semitones.
data Voiceprint { spectrum: List<F64>, roughness: F64, shake: F64 }

fn voiceprint(timbre: Timbre, register: Register, vowel: Vowel, seed: Int) -> Voiceprint {
  clip = held(timbre, register, vowel, register.tonic - 3, seed)
  edges = [60, 400, 800, 1300, 2000, 3000, 4500, 7000]
  moments = List.filled_by(10, at => copy ears.between(clip, 100 + 25 * at, 145 + 25 * at))
  pitches = moments.map(moment => ears.pitch(moment)).sorted_by(pitch => pitch)
  Voiceprint {
    spectrum: List.filled_by(
      7,
      at => ears.band(ears.between(clip, 200, 300), edges[at], edges[at + 1]),
    ),
    roughness: moments.sum(moment => ears.roughness(moment)) / 10.0,
    shake: pitches[8] - pitches[1],  // Leaving out the extremes allows for one misheard moment.
  }
}

fn Voiceprint.differs_from(self, other: Voiceprint) -> Bool {
  steadier = min(@shake, other.shake)
  ears.level(List.filled_by(@spectrum.size, at => @spectrum[at] - other.spectrum[at])) > 2.5
    or (@roughness - other.roughness).abs() > 6.0
    or max(@shake, other.shake) > max(2.0 * steadier, steadier + 0.4)
}

fn voiceprints(timbre: Timbre, register: Register, seed: Int) -> List<Voiceprint> {
  [Vowel.ah, Vowel.ee].map(vowel => voiceprint(timbre, register, vowel, seed))
}

fn can_tell_apart(one: [Voiceprint], other: [Voiceprint]) -> Bool {
  one[0].differs_from(other[0]) or one[1].differs_from(other[1])
}

test "no two throats sound alike, even on the same note" {
  register = each(Register.all)
  prints = Timbre.all.map(timbre => voiceprints(timbre, register, 1))
  var twins = List<(Timbre, Timbre)>()
  for at, timbre in Timbre.all {
    for other in Timbre.all[..at] {
      if not can_tell_apart(prints[at], prints[Int(other)]) { twins.push((other, timbre)) }
    }
  }

  expect twins == []
}

// Without this, the test above could pass on chance differences.
test "a throat sounds like itself from one breath to the next" {
  timbre = each(Timbre.all)
  register = each(Register.all)
  expect not can_tell_apart(voiceprints(timbre, register, 1), voiceprints(timbre, register, 2))
}

fn band(clip: [F64], from_hz: Int, to_hz: Int) -> F64 {
  ears.band(ears.between(clip, 200, 260), from_hz, to_hz)
}

test "singing puts a ring on a dark vowel" {
  var rng = random.new(1)
  gesture = Gesture { ms: 400, mouth: Vowel.oo.mouth, pitch: 45.0, loudness: 0.1, song: 1.0 }
  sung = utter(Throat { timbre: :plain, register: :low, pitch: 45 }, [gesture], edit rng)
  expect band(sung, 2400, 3200) > band(held(:plain, :low, :oo, 45), 2400, 3200) + 12.0
}
