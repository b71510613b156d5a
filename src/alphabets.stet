// Which characters make up a word, in any script or typeface, and how they come down to a to z.
import text_search
import unicode

// A letter of another script is read as one of these, so that any language has a rhythm.
const stand_ins: List<Text> = ["ka", "mi", "to", "lu", "na", "bo", "di", "ha", "wo", "ra", "gu"]

const zero_width_space = '\u{200b}'

// Returns a word as it's read, in plain a to z. Only words are folded, since that changes some
// marks.
pub fn spell(typed: Str) -> Text {
  claim result.is_ascii()

  var spelling = ""
  for c in unicode.nfc(text_search.fold(unicode.nfkc(typed))).chars {
    if c is 'a'..='z' {
      spelling.push_char(c)
    } else if is_spoken_letter(c) {
      spelling.add(stand_ins[Int(c) % stand_ins.size])
    }
  }

  spelling
}

pub fn is_part_of_word(c: Char) -> Bool { is_spoken_letter(c) or is_silent_in_word(c) }

// Unicode counts one emoji and a few blanks as letters.
pub fn is_spoken_letter(c: Char) -> Bool {
  unicode.is_letter(c) and c != 'ℹ' and not unicode.is_default_ignorable(c)
}

pub fn is_apostrophe(c: Char) -> Bool { text_search.fold("{c}") is "'" | "´" | "`" }

// Apostrophes, the vowel signs of other scripts and invisible joiners add no syllable, and don't
// end their word.
pub fn is_silent_in_word(c: Char) -> Bool {
  is_apostrophe(c)
    or unicode.category(c) is :nonspacing_mark | :spacing_mark
    or (unicode.is_default_ignorable(c) and c != zero_width_space)
}
