// A sentence with its words worn off: all that's left is each syllable's vowel, stress and the
// way that the mouth opens into it.
import ./sound { blend }

// The first three resonances of a man's mouth, in Hz. They are what tells vowels apart.
pub data Mouth { f1: F64, f2: F64, f3: F64 }

pub fn Mouth.toward(self, other: Mouth, share: F64) -> Mouth {
  Mouth {
    f1: blend(@f1, other.f1, share),
    f2: blend(@f2, other.f2, share),
    f3: blend(@f3, other.f3, share),
  }
}

// `juice` is how much a gossip relishes the vowel. Open ones carry best.
pub table Vowel | mouth: Mouth                                | juice: Int {
  ah            | Mouth { f1: 740.0, f2: 1150.0, f3: 2500.0 } | 2
  a             | Mouth { f1: 680.0, f2: 1650.0, f3: 2450.0 } | 2
  eh            | Mouth { f1: 510.0, f2: 1850.0, f3: 2520.0 } | 1
  ih            | Mouth { f1: 400.0, f2: 1980.0, f3: 2580.0 } | 0
  ee            | Mouth { f1: 290.0, f2: 2250.0, f3: 2950.0 } | 1
  aw            | Mouth { f1: 580.0, f2: 880.0, f3: 2480.0 }  | 2
  oh            | Mouth { f1: 470.0, f2: 900.0, f3: 2420.0 }  | 2
  oo            | Mouth { f1: 320.0, f2: 880.0, f3: 2280.0 }  | 1
  uh            | Mouth { f1: 560.0, f2: 1320.0, f3: 2450.0 } | 0
  er            | Mouth { f1: 480.0, f2: 1350.0, f3: 1750.0 } | 0
}

// How the mouth opens into a vowel. Whole families of consonants blur into each of these, which
// keeps the lilt of speech and loses the words.
pub type Onset = open | lips | tongue | palate | hum | lilt | round | breath

// What a syllable is the last of, if anything.
pub type Ending = nothing | word | clause | question

// A syllable's letters. If it has no vowel letter, as in "hmm", `vowels` is empty.
pub data Spelling { before: Text, vowels: Text, after: Text }

pub data Syllable {
  spelling: Spelling,
  onset: Onset,
  vowel: Vowel,
  glide: Vowel,  // Where the vowel ends up. It differs in a diphthong.
  ends_in_hum: Bool,
  is_stressed: Bool,
  ending: Ending,
  is_bare_nt: Bool = false,  // It's just the "nt" of a word in n't. That only matters in print.
}

pub fn Syllable.ends_word(self) -> Bool { @ending is not :nothing }

pub fn Syllable.ends_clause(self) -> Bool { @ending is :clause | :question }

pub fn Spelling.text(self) -> Text { "{@before}{@vowels}{@after}" }
