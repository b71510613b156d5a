// Reads a sentence as syllables, by rules of thumb for English spelling and the user's corrections.
import ./corrections { Corrections }
import ./entries { Beat, Entry }
import ./guesses
import ./longhand
import ./nuclei { Nucleus, are_in_order, find_nuclei }
import ./respellings
import ./syllables { Spelling, Syllable }
import ./words { Word, correct, find_words }

const one_beat_negatives: List<Text> = ["aint", "arent", "cant", "dont", "shant", "werent", "wont"]

// Returns no syllables if the sentence has no letters or digits.
pub fn read(sentence: Str, given: Corrections = Corrections {}) -> List<Syllable> {
  claim never panics

  correct(find_words(sentence), given).flat_map(word => read_word(word))
}

pub proof fn same_longhand_same_syllables(typed: Str, words: Str, given: Corrections) {
  require longhand.write(typed) == longhand.write(words)

  claim read(typed, given) == read(words, given)
}

pub fn beats(word: Word) -> List<Beat> { beats_of(read_word(word)) }

fn beats_of(word: [Syllable]) -> List<Beat> {
  word.map(syllable => Beat {
    letters: syllable.spelling.text(),
    is_stressed: syllable.is_stressed,
  })
}

// There's one syllable for each beat, with its letters and its stress.
spec fn has_beats(word: [Syllable], beats: [Beat]) -> Bool {
  word.size == beats.size and every at in 0..beats.size {
    spelling = word[at].spelling
    spelling.before.bytes + spelling.vowels.bytes + spelling.after.bytes == beats[at].letters.bytes
      and word[at].is_stressed == beats[at].is_stressed
  }
}

// A correction that agrees with the guess leaves it alone, since a guess takes its vowels from the
// whole word, and an entry from each beat.
fn read_word(word: Word) -> List<Syllable> {
  claim result.size > 0
  claim if word.correction is some(entry) and entry.beats != beats_of(guess(word)) {
    has_beats(result, entry.beats)
  }

  claim if word.correction is none or word.correction?.beats == beats_of(guess(word)) {
    result == guess(word)
  }

  guessed = guess(word)
  entry = word.correction else return guessed
  if entry.beats == beats_of(guessed) { guessed } else { read_entry(entry, word) }
}

fn guess(word: Word) -> List<Syllable> {
  if not word.is_negative { return guesses.guess(word) }
  hold_on_n(share_letters(guesses.read_around(word, find_negative_nuclei(word.letters), 0)))
}

// With no vowel, "dn't" is sung with all its letters in its first syllable. But the second needs
// some to be written.
fn share_letters(take word: List<Syllable>) -> List<Syllable> {
  if word.size != 2 or not word[1].spelling.text().is_empty() { return word }
  letters = word[0].spelling.text()
  start = letters.first_bytes(max(1, letters.size - 2))
  word[0].spelling = Spelling { before: start, vowels: "", after: "" }
  word[1].spelling = Spelling { before: letters.trim_prefix(start), vowels: "", after: "" }
  word
}

// Where a syllable is just the "nt" of n't, the n stands for its vowel in the libretto.
fn hold_on_n(word: [Syllable]) -> List<Syllable> {
  word.map(syllable => {
    if syllable.spelling.text() != "nt" { return syllable }
    Syllable { ..syllable, spelling: Spelling { before: "", vowels: "n", after: "t" } }
  })
}

fn read_entry(entry: Entry, word: Word) -> List<Syllable> {
  sung = respellings.read(entry, word.ending)
  if word.is_negative { hold_on_n(sung) } else { sung }
}

// The second beat of "haven't" has a letter, and that of "didn't" is an empty one before the n.
fn find_negative_nuclei(word: Str) -> List<Nucleus> {
  claim result.size > 0 and are_in_order(result, word.size)

  nuclei = find_nuclei(word)
  first = nuclei[0]
  if one_beat_negatives.any(negative => negative == word) { return [first] }
  at = max(first.end, word.size - 2)
  [first, nuclei.get(1) else Nucleus { start: at, end: at }]
}
