import ./helpers { beats_line, scansion, stresses }
import ./reading { read }
import ./rumors { Letter }
import ./typefaces { Typeface }

test "didn't has two beats, and aren't has one" {
  expect scansion("Maria didn't come home") == "ma-RI-a DI-dnt COME HOME."
  expect scansion("they aren't") == "they ARENT."
}

const one_beat_stems: List<Text> = ["ai", "are", "ca", "do", "sha", "were", "wo"]

test "each of English's words in n't has its beats, however it's typed" {
  others = "am could dare did does had has have is may might must need ought should used was would"
  for stem in one_beat_stems + others.words().map(word => copy word) {
    word = "{stem}n't"
    for typed in [word, word.upper_ascii(), "‘{stem}n’t’", Typeface.bold.set(word, "\u{ad}")] {
      expect stresses(typed) == if one_beat_stems.has(stem) { "X" } else { "Xx" }
    }
  }
}

test "any other word in n't has two beats, and keeps its letters" (letters: List<Letter>) {
  stem = letters.map(letter => letter.name).join("")
  if not one_beat_stems.has(stem) { expect stresses("{stem}n't") == "Xx" }
  expect read("{stem}n't").map(syllable => syllable.spelling.text()).join("") == "{stem}nt"
}

test "a word that only looks like one in n't is read by the usual rules" {
  expect scansion("want parent didnt aunt's wa'nt couldn't've")
    == "WANT PA-rent DIDNT AUNTS WANT COULDNTVE."
}

test "both beats of a word in n't have letters, even if it has no vowel" {
  expect beats_line("do n't cdn't") == "DO N-t CD-nt"
}

test "the letters that are held don't change how n't sounds" {
  (word, ends_in_hum) = each(("mayn't", true), ("dn't", false))
  second = read(word)[1]
  expect (second.onset, second.vowel, second.ends_in_hum) == (:open, :uh, ends_in_hum)
}
