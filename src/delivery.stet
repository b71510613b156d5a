// How a phrase is said: the rhythm, tune and mouth movements of its syllables.
import ./sound { blend }
import ./syllables { Ending, Mouth, Onset, Syllable, Vowel }
import ./tellings { Flourish, Level, Telling, total_levels }
import ./throats { Throat }
import ./voice { Gesture }

const onset_ms = 45
const tail_ms = 40
const drawl_ms = 90      // What the end of a clause adds to its last syllable.
const half_turn_ms = 65  // A trill's turn is a note above and then the note itself.
const trill_width = 3.0  // In semitones. A narrower trill would pass for vibrato.

// The blurred consonant that starts a syllable. It pulls the mouth part of the way to `place`, and
// its loudness is a share of the vowel's.
data Consonant { place: Mouth, pull: F64, loudness: F64, voicing: F64 = 1.0, muffle: F64 = 0.0 }

const at_lips = Mouth { f1: 230.0, f2: 800.0, f3: 2200.0 }
const at_teeth = Mouth { f1: 230.0, f2: 1750.0, f3: 2650.0 }
const at_palate = Mouth { f1: 230.0, f2: 2000.0, f3: 2350.0 }

table consonant(onset: Onset) -> Consonant {
  :open   => Consonant { place: at_teeth, pull: 0.0, loudness: 0.25 }
  :lips   => Consonant { place: at_lips, pull: 0.85, loudness: 0.1, muffle: 1.0 }
  :tongue => Consonant { place: at_teeth, pull: 0.85, loudness: 0.1, muffle: 1.0 }
  :palate => Consonant { place: at_palate, pull: 0.8, loudness: 0.08, voicing: 0.3, muffle: 0.6 }
  :hum    => Consonant { place: at_lips, pull: 0.9, loudness: 0.5, muffle: 1.0 }
  :lilt   => Consonant { place: at_teeth, pull: 0.75, loudness: 0.45, muffle: 0.4 }
  :round  => Consonant { place: at_lips, pull: 0.9, loudness: 0.4, muffle: 0.4 }
  :breath => Consonant { place: at_teeth, pull: 0.1, loudness: 0.22, voicing: 0.0 }
}

// Stressed syllables are longer, and speech slows down at the end of a clause.
fn spoken_ms(syllable: Syllable) -> Int {
  (if syllable.is_stressed { 240 } else { 135 }) + if syllable.ends_clause() { drawl_ms } else { 0 }
}

fn pause_ms(syllable: Syllable) -> Int {
  if syllable.ends_clause() { 120 } else { 0 }
}

// How long a syllable takes with no flourish.
pub fn plain_ms(syllable: Syllable) -> Int { spoken_ms(syllable) + pause_ms(syllable) }

// What each level means. `height` is in semitones above the register's tonic. The heights are a
// stack of thirds that ends on high C, so that the two banks' high notes sound well together.
data Grade { height: Int, hold_ms: Size, turns: Size }

table grade(level: Level) -> Grade {
  0 => Grade { height: 0, hold_ms: 0, turns: 0 }
  1 => Grade { height: 7, hold_ms: 300, turns: 3 }
  2 => Grade { height: 10, hold_ms: 600, turns: 5 }
  3 => Grade { height: 14, hold_ms: 900, turns: 7 }
  4 => Grade { height: 17, hold_ms: 1200, turns: 9 }
  5 => Grade { height: 21, hold_ms: 1600, turns: 11 }
  6 => Grade { height: 24, hold_ms: 2100, turns: 13 }
}

fn hold_ms(flourish: Flourish) -> Size { grade(flourish.longer).hold_ms }

fn turns(flourish: Flourish) -> Size { grade(flourish.trill).turns }

fn added_ms(flourish: Flourish) -> Size { hold_ms(flourish) + 2 * half_turn_ms * turns(flourish) }

pub fn plain_length_ms(phrase: [Syllable]) -> Int {
  claim never panics
  claim 135 * phrase.size <= result <= 450 * phrase.size

  phrase.sum(syllable => plain_ms(syllable))
}

// How long the first `count` syllables of a telling take, whoever says them.
pub fn length_ms(phrase: [Syllable], telling: Telling, count: Size) -> Int {
  require count <= phrase.size, count <= telling.flourishes.size
  claim never panics

  plain_length_ms(phrase[..count]) + telling.flourishes[..count].sum(flourish => added_ms(flourish))
}

// No level of any exaggeration adds more time than this.
pub const max_level_ms = 400

// A telling lasts at least a syllable beyond the start of any of its syllables, and only its
// exaggerations make it longer than the phrase.
pub proof fn bounds_of_length(phrase: [Syllable], telling: Telling, at: Size) {
  require at < phrase.size == telling.flourishes.size
  claim length_ms(phrase, telling, at) + 135 <= length_ms(phrase, telling, phrase.size)
  claim length_ms(phrase, telling, phrase.size)
    <= plain_length_ms(phrase) + max_level_ms * total_levels(telling)
}

// How far speech is above the speaker's own pitch, in semitones.
type Lilt = Int where -1 <= it <= 4

// Speech sinks as the breath runs out, and jumps up at each stress.
fn lilt(phrase: [Syllable], at: Size) -> Lilt {
  1 - 3 * at / phrase.size + if phrase[at].is_stressed { 3 } else { 0 }
}

// Everybody sings in F major. This returns its first note at or above a pitch.
fn in_key(pitch: Int) -> Int {
  if pitch % 12 is 1 | 3 | 6 | 8 | 11 { pitch + 1 } else { pitch }
}

// A lifted note is handed on at the same pitch, so that a listener hears it being beaten.
fn pitch(throat: Throat, spoken: Lilt, flourish: Flourish) -> Int {
  if flourish.higher > 0 { return throat.register.tonic + grade(flourish.higher).height }
  if flourish.total() > 0 { in_key(throat.pitch + spoken) } else { throat.pitch + spoken }
}

// Any step up is big enough to hear, even from one throat to the next along a bank.
pub proof fn steps_are_audible(
  first: Throat,
  next: Throat,
  spoken: Lilt,
  before: Flourish,
  after: Flourish,
) {
  require first.register == next.register
  claim if after.higher > before.higher {
    pitch(next, spoken, after) >= pitch(first, spoken, before) + 3
  }

  claim if after.longer > before.longer { hold_ms(after) >= hold_ms(before) + 300 }
  claim if after.trill > before.trill { turns(after) >= turns(before) + 2 }
}

fn spoken_slide(syllable: Syllable) -> F64 {
  match syllable.ending {
    :question => 5.0
    :clause => -5.0
    :nothing | :word => if syllable.is_stressed { 1.0 } else { -1.5 }
  }
}

// Plain syllables are spoken, and exaggerated ones are sung. As those pile up, song seeps into the
// rest, and they grow louder too, or the rhythm would be lost between the big notes.
pub fn say(phrase: [Syllable], telling: Telling, throat: Throat, loudness: F64) -> List<Gesture> {
  fervor = min(1.0, F64(telling.flourishes.sum(flourish => flourish.total())) / 30.0)
  var gestures = List<Gesture>()
  for at, syllable in phrase {
    flourish = telling.flourishes[at]
    spoken = Gesture {
      ms: spoken_ms(syllable) - onset_ms - tail_ms,
      mouth: syllable.vowel.mouth,
      pitch: F64(pitch(throat, lilt(phrase, at), flourish)),
      slide: spoken_slide(syllable),
      loudness: loudness * blend(if syllable.is_stressed { 1.0 } else { 0.65 }, 1.3, fervor),
      swell: 0.85,
      song: 0.7 * fervor,
    }

    vowel: List<Gesture> = if flourish.total() == 0 {
      [spoken]
    } else {
      sing(spoken, syllable.ending, flourish, loudness)
    }

    gestures.push(opening(syllable, vowel[0]))
    gestures.extend(vowel)
    gestures.append(closing(syllable, vowel[vowel.size - 1]))
  }

  gestures
}

// Returns a note that swells for as long as it's held, and then any trill. A question's rise is
// saved for the very end, so that the note itself stays in tune.
fn sing(spoken: Gesture, ending: Ending, flourish: Flourish, loudness: F64) -> List<Gesture> {
  rise_ms = if ending is :question { drawl_ms } else { 0 }
  note = Gesture {
    ms: spoken.ms + hold_ms(flourish) - rise_ms,
    mouth: spoken.mouth.toward(Vowel.ah.mouth, 0.15 + 0.04 * F64(flourish.higher)),
    pitch: spoken.pitch,
    loudness: loudness * (1.15 + 0.04 * F64(flourish.higher)),
    swell: 1.0 + 0.06 * F64(flourish.longer),
    song: 1.0,
  }

  main = Gesture { ..note, ms: half_turn_ms, loudness: note.loudness * note.swell, swell: 1.0 }
  upper = Gesture { ..main, pitch: main.pitch + trill_width, swell: 0.35 }
  var gestures: List<Gesture> = [note]
  for _ in 0..turns(flourish) { gestures.append([upper, main]) }
  if rise_ms > 0 {
    gestures.push(Gesture { ..main, ms: rise_ms, slide: spoken.slide })
  }

  gestures
}

fn opening(syllable: Syllable, vowel: Gesture) -> Gesture {
  start = consonant(syllable.onset)
  Gesture {
    ms: onset_ms,
    mouth: vowel.mouth.toward(start.place, start.pull),
    pitch: vowel.pitch - 1.5,  // A voice scoops up into each syllable.
    loudness: vowel.loudness * start.loudness,
    voicing: start.voicing,
    song: vowel.song,
    muffle: start.muffle,
  }
}

// Returns the glide or hum that ends a syllable, and any pause after it.
fn closing(syllable: Syllable, vowel: Gesture) -> List<Gesture> {
  tail = Gesture {
    ms: tail_ms,
    mouth: syllable.glide.mouth.toward(at_lips, if syllable.ends_in_hum { 0.7 } else { 0.0 }),
    pitch: vowel.pitch + vowel.slide,
    loudness: vowel.loudness * vowel.swell * 0.8,
    swell: 0.7,
    song: vowel.song,
    muffle: if syllable.ends_in_hum { 1.0 } else { 0.0 },
  }

  [tail, Gesture { ..tail, ms: pause_ms(syllable), loudness: 0.0 }]
}
