// Reads an entry's beats as syllables. A beat follows the usual rules of thumb, except in the
// spellings of a pronouncing guide, which only count here.
import ./entries { Beat, Entry }
import ./nuclei { Nucleus, find_nuclei }
import ./pronunciation { pronounce, read_syllable }
import ./syllables { Ending, Spelling, Syllable, Vowel }

// Each syllable sounds as it would by itself, so "LEV" is short and "NINE" is long.
pub fn read(entry: Entry, word_ending: Ending) -> List<Syllable> {
  claim never panics

  List.filled_by(entry.beats.size, at => {
    Beat { letters, is_stressed } = entry.beats[at]
    Nucleus { start, end } = main_nucleus(letters)
    spelling = Spelling {
      before: letters[..start],
      vowels: letters[start..end],
      after: letters[end..],
    }

    ending: Ending = if at == entry.beats.size - 1 { word_ending } else { :nothing }
    read_syllable(spelling, pronounce_beat(spelling, is_stressed), is_stressed, ending)
  })
}

// A beat is sung on its first vowel, as in "league". But the i of "-lion" and the y of "hyoo" only
// lead into the next, and the "eye" of "eyen" is all one vowel.
fn main_nucleus(beat: Str) -> Nucleus {
  nuclei = find_nuclei(beat)
  first = nuclei[0]

  // A y that starts a beat is a consonant, unless there's no other vowel.
  if first.start == first.end and beat.starts_with("y") { return Nucleus { start: 0, end: 1 } }
  if beat[first.start..first.end].first_bytes(2) is "ya" | "yo" | "yu" {
    return Nucleus { ..first, start: first.start + 1 }
  }

  next = nuclei.get(1) else return first
  if beat[first.start..next.end] == "eye" { return Nucleus { ..first, end: next.end } }
  if beat[first.start..next.start] == "i" { next } else { first }
}

// A guide's OH, AH, IGH and EYE have sounds of their own, where they're the beat's whole vowel.
fn pronounce_beat(beat: Spelling, is_stressed: Bool) -> (Vowel, Vowel) {
  match beat.vowels {
    "o" if is_stressed and beat.after.starts_with("h") => (:oh, :oo)
    "a" if is_stressed and beat.after.starts_with("h") => (:ah, :ah)
    "i" if beat.after.starts_with("gh") => (:ah, :ee)
    "eye" => (:ah, :ee)
    else => pronounce(beat.vowels, beat.after, is_stressed)
  }
}
