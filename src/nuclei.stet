// Finds the letters of a word that spell its vowel sounds, by rules of thumb for English.

// The letters of a word that spell one vowel sound.
pub data Nucleus { start: Int, end: Int }

const suffixes_after_silent_e: List<Text> = ["", "ly", "ful", "less", "ment", "ness", "thing"]

pub spec fn are_in_order(nuclei: [Nucleus], letters: Int) -> Bool {
  every at in 0..nuclei.size {
    0 <= nuclei[at].start <= nuclei[at].end <= letters
      and (at == 0 or nuclei[at - 1].end <= nuclei[at].start)
  }
}

// Every word has at least one. A word such as "hmm" gets an empty one at its end.
pub fn find_nuclei(word: Str) -> List<Nucleus> {
  claim result.size > 0 and are_in_order(result, word.size)

  var nuclei = List<Nucleus>()
  for at in 0..word.size {
    if not is_vowel(word, at) { continue }
    if edit nuclei.last() is some(last) {
      if last.end == at and not starts_new_vowel(word, at) {
        last.end = at + 1
        continue
      }

      if is_silent_e(word, at) { continue }
    }

    nuclei.push(Nucleus { start: at, end: at + 1 })
  }

  if nuclei.is_empty() { nuclei.push(Nucleus { start: word.size, end: word.size }) }
  nuclei
}

fn has_plain_vowel(word: Str, at: Int) -> Bool { word.get(at) is some('a' | 'e' | 'i' | 'o' | 'u') }

fn is_vowel(word: Str, at: Int) -> Bool {
  glides_on = has_plain_vowel(word, at + 1) and not is_silent_e(word, at + 1)
  match word[at] {
    'y' => at > 0 and not (glides_on and has_plain_vowel(word, at - 1))
    'w' => has_plain_vowel(word, at - 1) and not glides_on
    'u' => not (word[..at].ends_with("q") and has_plain_vowel(word, at + 1))
    else => has_plain_vowel(word, at)
  }
}

// Whether a vowel that follows another is sounded by itself, as in "piano" and "going".
fn starts_new_vowel(word: Str, at: Int) -> Bool {
  if word[at..] == "ing" { return true }
  is_softened = word.get(at - 2) is some('c' | 'g' | 's' | 't')  // As in "nation".
  word[..at].ends_with("i") and word[at] is 'a' | 'o' and not is_softened
}

fn is_silent_e(word: Str, at: Int) -> Bool {
  if word[at] != 'e' { return false }
  stem = word[..at]
  rest = word[at + 1..]

  // The e of "table" stands for a vowel before the l.
  if stem.ends_with("l") and not has_plain_vowel(word, at - 2) and not stem.ends_with("ll") {
    return false
  }

  match rest {
    "d" => not ["t", "d"].any(end => stem.ends_with(end))
    "s" => not ["s", "x", "z", "c", "g", "ch", "sh"].any(end => stem.ends_with(end))
    else => suffixes_after_silent_e.any(suffix => suffix == rest)
  }
}
