import random
import ./ears
import ./reading
import ./syllables { Ending }
import ./tellings
import ./voice

const plain = Throat { timbre: :plain, register: :high, pitch: 55 }

fn performed(phrase: [Syllable], telling: Telling) -> List<F64> {
  var rng = random.new(1)
  voice.utter(plain, say(phrase, telling, plain, 0.1), edit rng)
}

fn spoken(sentence: Str) -> List<F64> {
  phrase = reading.read(sentence)
  performed(phrase, tellings.truth(phrase.size))
}

fn sung_hat(flourish: Flourish) -> List<F64> {
  performed(reading.read("hat"), Telling { flourishes: [flourish], twist: none })
}

// Counts the times that the sound swells up again after a dip.
fn count_beats(clip: [F64]) -> Int {
  var beats = 0, is_loud = false
  for ms in 0..clip.size / 24 - 10 by 5 {
    level = ears.level(ears.between(clip, ms, ms + 10))
    if level > 0.057 and not is_loud { beats += 1 }
    is_loud = level > if is_loud { 0.047 } else { 0.057 }
  }

  beats
}

test "each syllable can be heard as a beat" {
  expect count_beats(spoken("the baker bought a new hat")) == 7
  expect count_beats(spoken("my only lemon will lie low")) == 8
}

test "a statement falls at its end, and a question rises" {
  expect ears.pitch(ears.between(spoken("hat."), 280, 320)) < 56.0
  expect ears.pitch(ears.between(spoken("hat?"), 280, 320)) > 62.0
}

// The pitch at which "hat?" ends, before its pause and the voice's release.
fn end_of_question(flourish: Flourish) -> F64 {
  clip = performed(reading.read("hat?"), Telling { flourishes: [flourish], twist: none })
  ends_ms = clip.size / 24 - 180
  ears.pitch(ears.between(clip, ends_ms - 40, ends_ms))
}

test "a question that is held or trilled still rises" {
  expect end_of_question(each(Flourish { longer: 1 }, Flourish { trill: 1 })) > 62.0
}

test "a question that is taken higher ends higher" {
  expect end_of_question(Flourish { higher: 1 }) > end_of_question(Flourish {}) + 6.0
}

test "the mouth moves without clicking" {
  clip = spoken("the baker bought a new hat")
  expect every at in 1..clip.size { (clip[at] - clip[at - 1]).abs() < 0.3 }
}

test "a lifted syllable is heard at its note" {
  (level, note) = each((1, 67.0), (3, 74.0), (6, 84.0))
  expect ears.pitch(ears.between(sung_hat(Flourish { higher: level }), 150, 250)).is_near(note, 0.8)
}

// The first, highest and last pitches of a phrase of one syllable.
fn contour(phrase: [Syllable], flourish: Flourish, speaks_at: Int) -> List<F64> {
  throat = Throat { ..plain, pitch: speaks_at }
  gestures = say(phrase, Telling { flourishes: [flourish], twist: none }, throat, 0.1)
  pitches = gestures.flat_map(gesture => [gesture.pitch, gesture.pitch + gesture.slide])
  [pitches[0], pitches.max_by(pitch => pitch) else panic("no gestures"), pitches[pitches.size - 1]]
}

// The hardest step is from the highest speaking voice to the lowest.
test "a lifted syllable is 3 semitones higher at its start, its top and its end" {
  var phrase = reading.read(each("hat", "a"))
  phrase[0].ending = each(Ending.all)
  before = Flourish { higher: each(0..6), longer: each(0, 1), trill: each(0, 1) }
  was = contour(phrase, before, 59)
  now = contour(phrase, Flourish { ..before, higher: before.higher + 1 }, 51)
  expect every at in 0..3 { now[at] >= was[at] + 3.0 }
}

test "a held syllable sounds all the way through" {
  clip = sung_hat(Flourish { longer: 4 })
  expect clip.size - spoken("hat").size == 1200 * 24
  expect count_beats(clip) == 1 and ears.level(ears.between(clip, 1400, 1450)) > 0.1
}

test "a trill is heard to go up and down once for each turn" {
  clip = sung_hat(Flourish { higher: 2, trill: 2 })
  var rises = 0, was_high = false
  for ms in 100..950 by 10 {
    is_high = ears.pitch(ears.between(clip, ms, ms + 25)) > 71.5
    if is_high and not was_high { rises += 1 }
    was_high = is_high
  }

  expect rises == 5
}

test "a telling takes as long as the timetable says" (flourishes: [Flourish; 5]) {
  phrase = reading.read("well, a new bonnet?")
  telling = Telling { flourishes: copy flourishes[..], twist: none }
  expect say(phrase, telling, plain, 0.1).sum(gesture => gesture.ms)
    == length_ms(phrase, telling, 5)
}

test "an exaggeration leaves the other syllables' rhythm and tune alone" (flourish: Flourish) {
  phrase = reading.read("the baker bought a new hat")
  var telling = tellings.truth(7)
  before = say(phrase, telling, plain, 0.1).map(gesture => (gesture.ms, gesture.pitch))
  telling.flourishes[3] = flourish
  after = say(phrase, telling, plain, 0.1).map(gesture => (gesture.ms, gesture.pitch))

  // A plain syllable has four gestures.
  expect after.first_items(12) == before.first_items(12)
  expect after.last_items(12) == before.last_items(12)
}
