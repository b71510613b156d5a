// Which characters make up a word, in any script or typeface, and how they come down to a to z.
import text_search
import unicode

// A letter of another script is read as one of these, so that any language has a rhythm.
const stand_ins: List<Text> = ["ka", "mi", "to", "lu", "na", "bo", "di", "ha", "wo", "ra", "gu"]

const zero_width_space = '\u{200b}'

// Unicode has no small capital x.
const small_capitals = pair_up("ᴀʙᴄᴅᴇꜰɢʜɪᴊᴋʟᴍɴᴏᴘꞯʀꜱᴛᴜᴠᴡʏᴢ", "abcdefghijklmnopqrstuvwyz")

// A few letters that aren't read as a to z, such as ᶦ, fold to small capitals. If its key were ɪ,
// --beats would print that, and given back it would be an entry for "i" and miss its own word. So a
// key swaps each such small capital for a letter that folds to it, which does read back.
const look_alikes = pair_up("ʙɢʜɪʟɴʀᴜʏ", "𐞄𐞒𐞖ᶦᶫᶰƦᶸ𐞲")

fn pair_up(from: Str, to: Str) -> Map<Char, Char> {
  (keys, values) = (from.char_list(), to.char_list())
  Map.of_pairs(List.filled_by(keys.size, at => (keys[at], values[at])))
}

fn translate(text: Str, pairs: Map<Char, Char>) -> Text {
  if text.is_ascii() { return text }
  Text.from_chars(text.char_list().map(c => pairs.get(c) else c))
}

// Unicode's normalization undoes every typeface but small capitals.
fn without_typeface(typed: Str) -> Text { unicode.nfkc(translate(typed, small_capitals)) }

// Returns a word as it's read, in plain a to z. Only words are folded, since that changes some
// marks.
pub fn spell(typed: Str) -> Text {
  claim result.is_ascii()

  var spelling = ""
  for c in unicode.nfc(text_search.fold(without_typeface(typed))).chars {
    if c is 'a'..='z' {
      spelling.push_char(c)
    } else if is_spoken_letter(c) {
      spelling.add(stand_ins[Int(c) % stand_ins.size])
    }
  }

  spelling
}

// Returns what a word goes by in an entry: its own letters in lower case, without accents or
// apostrophes. Its spelling won't do, since many letters share each stand-in.
pub fn key(typed: Str) -> Text {
  var kept = List<Char>()
  for c in unicode.nfc(text_search.fold(unicode.lower(without_typeface(typed)))).chars {
    if is_spoken_letter(c) or (kept.last() is some(last) and is_sign_on(last, c)) { kept.push(c) }
  }

  // Going through capitals brings back a Greek word's final ς, which folding made a σ.
  folded = unicode.nfc(unicode.lower(unicode.upper(Text.from_chars(kept))))
  translate(folded, look_alikes)
}

// A script's own marks, such as Hindi's vowel signs, tell its words apart. Accents have no script.
fn is_sign_on(letter: Char, c: Char) -> Bool {
  unicode.category(c) is :nonspacing_mark | :spacing_mark
    and unicode.script(c) == unicode.script(letter)
    and not unicode.is_default_ignorable(c)
}

pub fn is_part_of_word(c: Char) -> Bool { is_spoken_letter(c) or is_silent_in_word(c) }

// Unicode counts one emoji and a few blanks as letters, and circled letters as symbols.
pub fn is_spoken_letter(c: Char) -> Bool {
  if c is 'Ⓐ'..='Ⓩ' | 'ⓐ'..='ⓩ' { return true }
  unicode.is_letter(c) and c != 'ℹ' and not unicode.is_default_ignorable(c)
}

pub fn is_apostrophe(c: Char) -> Bool { text_search.fold("{c}") is "'" | "´" | "`" }

// Apostrophes, the vowel signs of other scripts and invisible joiners add no syllable, and don't
// end their word.
pub fn is_silent_in_word(c: Char) -> Bool {
  is_apostrophe(c)
    or unicode.category(c) is :nonspacing_mark | :spacing_mark
    or (unicode.is_default_ignorable(c) and c != zero_width_space)
}
