// Reads a sentence as syllables. Each word gets its guess, unless the user has corrected it.
import ./corrections { Corrections }
import ./entries { Beat, Entry }
import ./guesses
import ./longhand
import ./negatives
import ./respellings
import ./syllables { Syllable }
import ./words { Word, correct, find_words }

// Returns no syllables if the sentence has no letters or digits.
pub fn read(sentence: Str, given: Corrections = Corrections {}) -> List<Syllable> {
  claim never panics

  correct(find_words(sentence), given).flat_map(word => read_word(word))
}

pub proof fn same_longhand_same_syllables(typed: Str, words: Str, given: Corrections) {
  require longhand.write(typed) == longhand.write(words)

  claim read(typed, given) == read(words, given)
}

pub fn beats(word: Word) -> List<Beat> { beats_of(read_word(word)) }

fn beats_of(word: [Syllable]) -> List<Beat> {
  word.map(syllable => Beat {
    letters: syllable.spelling.text(),
    is_stressed: syllable.is_stressed,
  })
}

// There's one syllable for each beat, with its letters and its stress.
spec fn has_beats(word: [Syllable], beats: [Beat]) -> Bool {
  word.size == beats.size and every at in 0..beats.size {
    spelling = word[at].spelling
    spelling.before.bytes + spelling.vowels.bytes + spelling.after.bytes == beats[at].letters.bytes
      and word[at].is_stressed == beats[at].is_stressed
  }
}

// A correction that agrees with the guess leaves it alone, since a guess takes its vowels from the
// whole word, and an entry from each beat.
fn read_word(word: Word) -> List<Syllable> {
  claim result.size > 0
  claim if word.correction is some(entry) and entry.beats != beats_of(guess(word)) {
    has_beats(result, entry.beats)
  }

  claim if word.correction is none or word.correction?.beats == beats_of(guess(word)) {
    result == guess(word)
  }

  guessed = guess(word)
  entry = word.correction else return guessed
  if entry.beats == beats_of(guessed) { return guessed }

  respelled = respellings.read(entry, word.ending)
  if negatives.is_negative(word) { negatives.mark_bare_nt(respelled) } else { respelled }
}

fn guess(word: Word) -> List<Syllable> {
  if negatives.is_negative(word) { negatives.guess(word) } else { guesses.guess(word) }
}
