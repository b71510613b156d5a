import random
import ./ears
import ./reading
import ./voice

const plain = Throat { timbre: :plain, register: :high, pitch: 55 }

fn spoken(sentence: Str) -> List<F64> {
  var rng = random.new(1)
  voice.utter(plain, say(reading.read(sentence), plain, 0.1), edit rng)
}

// Counts the times that the sound swells up again after a dip.
fn count_beats(clip: [F64]) -> Int {
  var beats = 0, is_loud = false
  for ms in 0..clip.size / 24 - 10 by 5 {
    level = ears.level(ears.between(clip, ms, ms + 10))
    if level > 0.057 and not is_loud { beats += 1 }
    is_loud = level > if is_loud { 0.047 } else { 0.057 }
  }

  beats
}

test "each syllable can be heard as a beat" {
  expect count_beats(spoken("the baker bought a new hat")) == 7
  expect count_beats(spoken("my only lemon will lie low")) == 8
}

test "a statement falls at its end, and a question rises" {
  expect ears.pitch(ears.between(spoken("hat."), 280, 320)) < 56.0
  expect ears.pitch(ears.between(spoken("hat?"), 280, 320)) > 62.0
}

test "the mouth moves without clicking" {
  clip = spoken("the baker bought a new hat")
  expect every at in 1..clip.size { (clip[at] - clip[at - 1]).abs() < 0.3 }
}
