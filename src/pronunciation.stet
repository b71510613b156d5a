// Chooses the sounds of a syllable from its letters, by rules of thumb for English.
import ./syllables { Ending, Onset, Spelling, Syllable, Vowel }

// `sounds` is the vowel that it starts on, and the one that it glides to.
pub fn read_syllable(
  spelling: Spelling,
  sounds: (Vowel, Vowel),
  is_stressed: Bool,
  ending: Ending,
) -> Syllable {
  (vowel, glide) = sounds
  Syllable {
    spelling,
    onset: onset(spelling.before),
    vowel,
    glide,
    ends_in_hum: spelling.after.get(0) is some('m' | 'n'),
    is_stressed,
    ending,
  }
}

fn onset(consonants: Str) -> Onset {
  first = consonants.get(0) else return :open
  match first {
    'b' | 'p' | 'v' => :lips
    'c' | 'g' | 'k' | 'q' | 'x' => :palate
    'm' | 'n' => :hum
    'l' | 'r' | 'y' => :lilt
    'w' => :round
    'f' | 'h' | 's' => :breath
    else => :tongue
  }
}

// Returns the vowel that a spelling starts on and the one that it glides to. `rest` is what
// follows it in its word.
pub fn pronounce(vowels: Str, rest: Str, is_stressed: Bool) -> (Vowel, Vowel) {
  match vowels.first_bytes(2) {
    "ai" | "ay" | "ei" | "ey" => (:eh, :ee)
    "au" | "aw" => (:aw, :aw)
    "ea" | "ee" | "ie" => (:ee, :ee)
    "eu" | "ew" | "oo" | "ue" | "ui" => (:oo, :oo)
    "oa" | "oe" => (:oh, :oo)
    "oi" | "oy" => (:aw, :ee)
    "ou" | "ow" => if rest.starts_with("gh") { (:aw, :aw) } else { (:ah, :oo) }
    "uy" => (:ah, :ee)
    else => {
      letter = vowels.get(0) else return (:uh, :uh)
      if is_stressed and makes_vowel_long(rest) { return long_vowel(letter) }
      vowel = short_vowel(letter, rest.starts_with("r"), is_stressed)
      (vowel, vowel)
    }
  }
}

// Whether the vowel before these letters says its own name, as in "go", "baker" and "night".
fn makes_vowel_long(rest: Str) -> Bool {
  rest.is_empty() or rest.starts_with("gh") or rest.get(1) is some('e') or rest[1..] == "ing"
}

table long_vowel(letter: u8) -> (Vowel, Vowel) {
  'a'  => (:eh, :ee)
  'e'  => (:ee, :ee)
  'o'  => (:oh, :oo)
  'u'  => (:oo, :oo)
  else => (:ah, :ee)
}

table short_vowel(letter: u8, is_before_r: Bool, is_stressed: Bool) -> Vowel {
  'a' | true  | _     => :ah
  'a' | false | true  => :a
  'o' | _     | true  => :aw
  'o' | _     | false => :oh
  'y' | _     | false => :ee
  _   | true  | _     => :er
  'e' | _     | true  => :eh
  'i' | _     | _     => :ih
  'y' | _     | _     => :ih
  _   | _     | _     => :uh
}
