// Reads a sentence as syllables, by rules of thumb for English spelling and the user's corrections.
import ./corrections { Corrections }
import ./entries { Beat, Entry }
import ./longhand
import ./nuclei { Nucleus, are_in_order, find_nuclei }
import ./pronunciation { pronounce, read_syllable }
import ./respellings
import ./syllables { Ending, Spelling, Syllable }
import ./words { Word, correct, find_words }

const little_words: List<Text> = [
  "a", "am", "an", "and", "are", "as", "at", "be", "but", "by", "for", "from", "had", "has", "have",
  "he", "her", "his", "i", "in", "is", "it", "its", "me", "my", "of", "on", "or", "our", "she",
  "that", "the", "their", "they", "to", "was", "we", "were", "with", "you", "your",
]

const weak_prefixes: List<Text> = ["a", "be", "con", "de", "dis", "ex", "for", "re", "un"]
const one_beat_negatives: List<Text> = ["aint", "arent", "cant", "dont", "shant", "werent", "wont"]

// The number words that the rules of thumb get wrong, each with its stressed syllable in capitals.
const scansions = Map.of(
  [
    "e-LEV-en", "e-LEV-enth", "NINE-teen", "NINE-teenth", "FOR-ty", "NINE-ty", "HUN-dred",
    "MIL-lion", "MIL-lionth", "TWEN-ti-eth", "THIR-ti-eth", "FOR-ti-eth", "FIF-ti-eth",
    "SIX-ti-eth", "SEV-en-ti-eth", "EIGH-ti-eth", "NINE-ti-eth",
  ].map(typed => entries.parse(typed) else panic("a scansion is malformed")),
  entry => (entry.word, entry),
)

// Returns no syllables if the sentence has no letters or digits.
pub fn read(sentence: Str, given: Corrections = Corrections {}) -> List<Syllable> {
  claim never panics

  correct(find_words(sentence), given).flat_map(word => read_word(word))
}

pub proof fn same_longhand_same_syllables(typed: Str, words: Str, given: Corrections) {
  require longhand.write(typed) == longhand.write(words)

  claim read(typed, given) == read(words, given)
}

pub fn beats(word: Word) -> List<Beat> { beats_of(read_word(word)) }

fn beats_of(word: [Syllable]) -> List<Beat> {
  word.map(syllable => Beat {
    letters: syllable.spelling.text(),
    is_stressed: syllable.is_stressed,
  })
}

// There's one syllable for each beat, with its letters and its stress.
spec fn has_beats(word: [Syllable], beats: [Beat]) -> Bool {
  word.size == beats.size and every at in 0..beats.size {
    spelling = word[at].spelling
    spelling.before.bytes + spelling.vowels.bytes + spelling.after.bytes == beats[at].letters.bytes
      and word[at].is_stressed == beats[at].is_stressed
  }
}

// A correction that agrees with the guess leaves it alone, since a guess takes its vowels from the
// whole word, and an entry from each beat.
fn read_word(word: Word) -> List<Syllable> {
  claim result.size > 0
  claim if word.correction is some(entry) and entry.beats != beats_of(guess(word)) {
    has_beats(result, entry.beats)
  }

  claim if word.correction is none or word.correction?.beats == beats_of(guess(word)) {
    result == guess(word)
  }

  guessed = guess(word)
  entry = word.correction else return guessed
  if entry.beats == beats_of(guessed) { guessed } else { read_entry(entry, word) }
}

fn guess(word: Word) -> List<Syllable> {
  letters = word.letters
  if scansions.get(letters) is some(entry) { return read_entry(entry, word) }

  nuclei = if word.is_negative { find_negative_nuclei(letters) } else { find_nuclei(letters) }
  var spellings = List<Spelling>(), from = 0
  for at, nucleus in nuclei {
    invariant spellings.size == at and 0 <= from
    invariant if at < nuclei.size { from <= nuclei[at].start }

    to = if nuclei.get(at + 1) is some(next) {
      boundary(letters, nucleus.end, next.start)
    } else {
      letters.size
    }

    spellings.push(Spelling {
      before: letters[from..nucleus.start],
      vowels: letters[nucleus.start..nucleus.end],
      after: letters[nucleus.end..to],
    })

    from = to
  }

  accent = if word.is_negative { some(0) } else { accented_syllable(letters, spellings) }
  guessed = List.filled_by(spellings.size, at => {
    spelling = spellings[at]
    is_last = at == spellings.size - 1

    // Stress alternates outward from the accent, but doesn't fall again on a word's last syllable.
    is_stressed = accent is some(main) and (at == main or ((at - main) % 2 == 0 and not is_last))
    ending: Ending = if is_last { word.ending } else { :nothing }
    sounds = pronounce(spelling.vowels, letters[nuclei[at].end..], is_stressed)
    read_syllable(spelling, sounds, is_stressed, ending)
  })

  if word.is_negative { hold_on_n(share_letters(guessed)) } else { guessed }
}

// With no vowel, "dn't" is sung with all its letters in its first syllable. But the second needs
// some to be written.
fn share_letters(take word: List<Syllable>) -> List<Syllable> {
  if word.size != 2 or not word[1].spelling.text().is_empty() { return word }
  letters = word[0].spelling.text()
  start = letters.first_bytes(max(1, letters.size - 2))
  word[0].spelling = Spelling { before: start, vowels: "", after: "" }
  word[1].spelling = Spelling { before: letters.trim_prefix(start), vowels: "", after: "" }
  word
}

// Where a syllable is just the "nt" of n't, the n stands for its vowel in the libretto.
fn hold_on_n(word: [Syllable]) -> List<Syllable> {
  word.map(syllable => {
    if syllable.spelling.text() != "nt" { return syllable }
    Syllable { ..syllable, spelling: Spelling { before: "", vowels: "n", after: "t" } }
  })
}

fn read_entry(entry: Entry, word: Word) -> List<Syllable> {
  sung = respellings.read(entry, word.ending)
  if word.is_negative { hold_on_n(sung) } else { sung }
}

// The second beat of "haven't" has a letter, and that of "didn't" is an empty one before the n.
fn find_negative_nuclei(word: Str) -> List<Nucleus> {
  claim result.size > 0 and are_in_order(result, word.size)

  nuclei = find_nuclei(word)
  first = nuclei[0]
  if one_beat_negatives.any(negative => negative == word) { return [first] }
  at = max(first.end, word.size - 2)
  [first, nuclei.get(1) else Nucleus { start: at, end: at }]
}

// Shares out the consonants between two vowels. The second gets the last, or a pair such as "th".
fn boundary(word: Str, from: Int, to: Int) -> Int {
  is_pair = to - from >= 2
    and word[to - 1] is 'h' | 'l' | 'r' | 'u'
    and word[to - 2] is 'b' | 'c' | 'd' | 'f' | 'g' | 'p' | 'q' | 's' | 't'
  max(from, to - if is_pair { 2 } else { 1 })
}

fn accented_syllable(word: Str, spellings: [Spelling]) -> Int? {
  if little_words.any(little => little == word) { return none }
  if spellings.size == 1 { return 0 }
  if ["ion", "ic", "a", "o", "i"].any(end => word.ends_with(end)) { return spellings.size - 2 }
  if weak_prefixes.has(spellings[0].text()) { 1 } else { 0 }
}
