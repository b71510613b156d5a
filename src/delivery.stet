// How a phrase is said: the rhythm, tune and mouth movements of its syllables.
import ./syllables { Mouth, Onset, Syllable }
import ./throats { Throat }
import ./voice { Gesture }

const onset_ms = 45
const tail_ms = 40

// The blurred consonant that starts a syllable. It pulls the mouth part of the way to `place`, and
// its loudness is a share of the vowel's.
data Consonant { place: Mouth, pull: F64, loudness: F64, voicing: F64 = 1.0, muffle: F64 = 0.0 }

const at_lips = Mouth { f1: 230.0, f2: 800.0, f3: 2200.0 }
const at_teeth = Mouth { f1: 230.0, f2: 1750.0, f3: 2650.0 }
const at_palate = Mouth { f1: 230.0, f2: 2000.0, f3: 2350.0 }

table consonant(onset: Onset) -> Consonant {
  :open   => Consonant { place: at_teeth, pull: 0.0, loudness: 0.25 }
  :lips   => Consonant { place: at_lips, pull: 0.85, loudness: 0.1, muffle: 1.0 }
  :tongue => Consonant { place: at_teeth, pull: 0.85, loudness: 0.1, muffle: 1.0 }
  :palate => Consonant { place: at_palate, pull: 0.8, loudness: 0.08, voicing: 0.3, muffle: 0.6 }
  :hum    => Consonant { place: at_lips, pull: 0.9, loudness: 0.5, muffle: 1.0 }
  :lilt   => Consonant { place: at_teeth, pull: 0.75, loudness: 0.45, muffle: 0.4 }
  :round  => Consonant { place: at_lips, pull: 0.9, loudness: 0.4, muffle: 0.4 }
  :breath => Consonant { place: at_teeth, pull: 0.1, loudness: 0.22, voicing: 0.0 }
}

// Stressed syllables are longer, and speech slows down at the end of a clause.
fn spoken_ms(syllable: Syllable) -> Int {
  (if syllable.is_stressed { 240 } else { 135 }) + if syllable.ends_clause() { 90 } else { 0 }
}

fn pause_ms(syllable: Syllable) -> Int {
  if syllable.ends_clause() { 120 } else { 0 }
}

// The tune of speech, in semitones above the speaker's own pitch. It sinks as the breath runs out,
// and jumps up at each stress.
fn lilt(phrase: [Syllable], at: Int) -> Int {
  1 - 3 * at / phrase.size + if phrase[at].is_stressed { 3 } else { 0 }
}

fn spoken_slide(syllable: Syllable) -> F64 {
  match syllable.ending {
    :question => 5.0
    :clause => -5.0
    :nothing | :word => if syllable.is_stressed { 1.0 } else { -1.5 }
  }
}

pub fn say(phrase: [Syllable], throat: Throat, loudness: F64) -> List<Gesture> {
  var gestures = List<Gesture>()
  for at, syllable in phrase {
    vowel = Gesture {
      ms: spoken_ms(syllable) - onset_ms - tail_ms,
      mouth: syllable.vowel.mouth,
      pitch: F64(throat.pitch + lilt(phrase, at)),
      slide: spoken_slide(syllable),
      loudness: loudness * if syllable.is_stressed { 1.0 } else { 0.65 },
      swell: 0.85,
    }

    gestures.append([opening(syllable, vowel), vowel])
    gestures.append(closing(syllable, vowel))
  }

  gestures
}

fn opening(syllable: Syllable, vowel: Gesture) -> Gesture {
  start = consonant(syllable.onset)
  Gesture {
    ms: onset_ms,
    mouth: vowel.mouth.toward(start.place, start.pull),
    pitch: vowel.pitch - 1.5,  // A voice scoops up into each syllable.
    loudness: vowel.loudness * start.loudness,
    voicing: start.voicing,
    song: vowel.song,
    muffle: start.muffle,
  }
}

// Returns the glide or hum that ends a syllable, and any pause after it.
fn closing(syllable: Syllable, vowel: Gesture) -> List<Gesture> {
  tail = Gesture {
    ms: tail_ms,
    mouth: syllable.glide.mouth.toward(at_lips, if syllable.ends_in_hum { 0.7 } else { 0.0 }),
    pitch: vowel.pitch + vowel.slide,
    loudness: vowel.loudness * vowel.swell * 0.8,
    swell: 0.7,
    song: vowel.song,
    muffle: if syllable.ends_in_hum { 1.0 } else { 0.0 },
  }

  [tail, Gesture { ..tail, ms: pause_ms(syllable), loudness: 0.0 }]
}
