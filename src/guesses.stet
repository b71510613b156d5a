// Guesses a word's beats and stress from its letters, by rules of thumb for English.
import ./entries
import ./nuclei { Nucleus, are_in_order, find_nuclei }
import ./pronunciation { pronounce, read_syllable }
import ./respellings
import ./syllables { Ending, Spelling, Syllable }
import ./words { Word }

const little_words: List<Text> = [
  "a", "am", "an", "and", "are", "as", "at", "be", "but", "by", "for", "from", "had", "has", "have",
  "he", "her", "his", "i", "in", "is", "it", "its", "me", "my", "of", "on", "or", "our", "she",
  "that", "the", "their", "they", "to", "was", "we", "were", "with", "you", "your",
]

const weak_prefixes: List<Text> = ["a", "be", "con", "de", "dis", "ex", "for", "re", "un"]

// The number words that the rules of thumb get wrong, each with its stressed syllable in capitals.
const scansions = Map.of(
  [
    "e-LEV-en", "e-LEV-enth", "NINE-teen", "NINE-teenth", "FOR-ty", "NINE-ty", "HUN-dred",
    "MIL-lion", "MIL-lionth", "TWEN-ti-eth", "THIR-ti-eth", "FOR-ti-eth", "FIF-ti-eth",
    "SIX-ti-eth", "SEV-en-ti-eth", "EIGH-ti-eth", "NINE-ti-eth",
  ].map(typed => entries.parse(typed) else panic("a scansion is malformed")),
  entry => (entry.word, entry),
)

pub fn guess(word: Word) -> List<Syllable> {
  claim never panics

  if scansions.get(word.letters) is some(entry) { return respellings.read(entry, word.ending) }

  nuclei = find_nuclei(word.letters)
  read_around(word, nuclei, accented_syllable(word.letters, nuclei))
}

// Makes a syllable of each nucleus and the consonants around it. `accent` is the one with the main
// stress, if any.
pub fn read_around(word: Word, nuclei: [Nucleus], accent: Size?) -> List<Syllable> {
  proved require are_in_order(nuclei, word.letters.size)
  claim never panics
  claim result.size == nuclei.size

  letters = word.letters
  List.filled_by(nuclei.size, at => {
    Nucleus { start, end } = nuclei[at]
    spelling = Spelling {
      before: letters[syllable_start(letters, nuclei, at)..start],
      vowels: letters[start..end],
      after: letters[end..syllable_start(letters, nuclei, at + 1)],
    }

    // Stress alternates outward from the accent, but doesn't fall again on a word's last syllable.
    is_last = at == nuclei.size - 1
    is_stressed = accent is some(main) and (at == main or ((at - main) % 2 == 0 and not is_last))
    ending: Ending = if is_last { word.ending } else { :nothing }
    sounds = pronounce(spelling.vowels, letters[end..], is_stressed)
    read_syllable(spelling, sounds, is_stressed, ending)
  })
}

// For the syllable after the last, that's the end of the word.
fn syllable_start(word: Str, nuclei: [Nucleus], at: Size) -> Int {
  if at == 0 { return 0 }
  if at == nuclei.size { word.size } else { boundary(word, nuclei[at - 1].end, nuclei[at].start) }
}

// Shares out the consonants between two vowels. The second gets the last, or a pair such as "th".
fn boundary(word: Str, from: Int, to: Int) -> Int {
  is_pair = to - from >= 2
    and word[to - 1] is 'h' | 'l' | 'r' | 'u'
    and word[to - 2] is 'b' | 'c' | 'd' | 'f' | 'g' | 'p' | 'q' | 's' | 't'
  max(from, to - if is_pair { 2 } else { 1 })
}

fn accented_syllable(word: Str, nuclei: [Nucleus]) -> Size? {
  if little_words.any(little => little == word) { return none }
  if nuclei.size == 1 { return 0 }
  if ["ion", "ic", "a", "o", "i"].any(end => word.ends_with(end)) { return nuclei.size - 2 }
  first = word[..syllable_start(word, nuclei, 1)]
  if weak_prefixes.any(prefix => prefix == first) { 1 } else { 0 }
}
