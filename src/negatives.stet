// Words that end in n't. The rules of thumb count vowel letters, so they'd miss the second beat of
// "didn't".
import ./alphabets { is_apostrophe, spell }
import ./guesses
import ./nuclei { Nucleus, are_in_order, find_nuclei }
import ./pronunciation { read_syllable }
import ./syllables { Spelling, Syllable }
import ./words { Word }

const one_beat_negatives: List<Text> = ["aint", "arent", "cant", "dont", "shant", "werent", "wont"]

pub fn is_negative(word: Word) -> Bool {
  word.letters.ends_with("nt") and last_part(word.typed) == "t"
}

// Returns the letters after the last apostrophe inside a word, or all of them if it has none.
fn last_part(typed: Str) -> Text {
  parts = typed.char_list().split_where(is_apostrophe).map(part => spell(Text.from_chars(part)))
  parts.last_where(part => not part.is_empty()) else ""
}

// The stress is always on the first beat.
pub fn guess(word: Word) -> List<Syllable> {
  claim never panics

  nuclei = find_negative_nuclei(word.letters)
  has_vowel = nuclei[0].start < nuclei[0].end
  mark_bare_nt(if has_vowel { guesses.read_around(word, nuclei, 0) } else { grunts(word) })
}

// The second beat of "haven't" has a letter, and that of "didn't" is an empty one before the n.
fn find_negative_nuclei(word: Str) -> List<Nucleus> {
  claim result.size > 0 and are_in_order(result, word.size)

  nuclei = find_nuclei(word)
  first = nuclei[0]
  if one_beat_negatives.any(negative => negative == word) { return [first] }
  at = max(first.end, word.size - 2)
  [first, nuclei.get(1) else Nucleus { start: at, end: at }]
}

// A word with no vowel, such as "dn't", is sung as two grunts. Each has some of its letters, so
// that it can be written, but only the first is opened by a consonant.
fn grunts(word: Word) -> List<Syllable> {
  start = word.letters.first_bytes(max(1, word.letters.size - 2))
  first = Spelling { before: start, vowels: "", after: "" }
  second = Spelling { before: word.letters.trim_prefix(start), vowels: "", after: "" }
  [
    read_syllable(first, (:uh, :uh), true, :nothing),
    Syllable { ..read_syllable(second, (:uh, :uh), false, word.ending), onset: :open },
  ]
}

// Tells the libretto which of a negative's syllables are just "nt", whether guessed or corrected.
pub fn mark_bare_nt(take negative: List<Syllable>) -> List<Syllable> {
  for edit syllable in negative { syllable.is_bare_nt = syllable.spelling.text() == "nt" }
  negative
}
