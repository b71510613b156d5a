// Rumors for a test to draw, from one syllable to far more than the neighbors can race.

// `heard` is worked out by hand: the vowel of each syllable, in capitals if it's stressed.
pub table Word | typed: Str  | heard: Str {
  hat          | "hat"       | "A"
  the          | "the"       | "uh"
  baker        | "Baker"     | "EH er"
  bought       | "BOUGHT"    | "AW"
  isnt         | "isn’t"     | "IH uh"
  piano        | "piano"     | "ih A oh"
  gondolier    | "gondolier" | "AW oh ee"
  nine         | "9"         | "AH"
  ordinal      | "111th"     | "OH UH uh uh EH uh"
  mister       | "Mr"        | "IH er"
  ampersand    | "&"         | "uh"
  hmm          | "hmm"       | "UH"
}

// What follows a word. It's heard as a fall and a pause (.), a rise and a pause (?) or nothing.
pub table Gap | typed: Str | heard: Str {
  space       | " "        | ""
  hyphen      | "-"        | ""
  emoji       | " 🎩 "     | ""
  comma       | ", "       | "."
  dash        | "—"        | "."
  danda       | "। "       | "."
  shout       | "!! "      | "."
  question    | "? "       | "?"
  disbelief   | "?! "      | "?"
  outrage     | "!? "      | "?"
  quoted      | "?\", "    | "?"
}

// `words` are said `times` over, which is how a rumor gets long.
pub data Rumor { words: List<(Word, Gap)>, times: Int }
  where 1 <= words.size <= 16 and 1 <= times <= 8

pub fn Rumor.typed(self) -> Text {
  @words.map(((word, gap)) => word.typed + gap.typed).join("").repeat(@times)
}

// The end of a rumor falls, even with no full stop.
pub fn Rumor.heard(self) -> Text {
  once = @words.map(((word, gap)) => "{word.heard}{gap.heard} ").join("")
  heard = once.repeat(@times).trim_end()
  if heard.ends_with(".") or heard.ends_with("?") { copy heard } else { "{heard}." }
}

// Tries the drawn rumor, four ordinary ones, and the densest and slowest that can be raced.
pub fn each_rumor(drawn: Rumor) -> Text {
  each(
    drawn.typed(),
    "hat",
    "the baker bought a new hat",
    "who is feeding the cat?",
    "did you hear that the gondolier's mother was seen in the market today?",
    "a ".repeat(100),
    "no! ".repeat(100),
  )
}

// The letters that matter most to the rules of thumb, for a test to draw a word from.
pub table Letter {
  a
  e
  i
  o
  u
  y
  w
  q
  l
  h
  t
  d
  s
  n
  g
}
