// A word with its beats, written as "ho-TEL", or as "siobhan=shi-VAWN" if they don't spell it.
import unicode
import ./alphabets { is_part_of_word }

// The letters are in lower case.
pub data Beat { letters: Text, is_stressed: Bool }

// `word` is an `alphabets.key`.
pub data Entry { word: Text, beats: List<Beat> }
  where beats.size > 0 and every beat in beats { beat.letters.size > 0 and beat.letters.is_ascii() }

// Returns none if it's malformed.
pub fn parse(typed: Str) -> Entry? {
  (start, respelling) = typed.cut('=')
  var beats = List<Beat>()
  for part in (respelling else start).split('-') { beats.push(try parse_beat(part)) }
  word = if respelling is none { letters_of(beats) } else { try parse_word(start) }
  Entry { word, beats }
}

fn parse_word(typed: Str) -> Text? {
  key = alphabets.key(typed)
  if typed.chars.all(is_part_of_word) and not key.is_empty() { key } else { none }
}

fn parse_beat(typed: Str) -> Beat? {
  letters = try parse_word(typed)

  // This is only asked for its case. Unicode already counts small capitals as lower case, so they
  // needn't be made plain by `alphabets.without_typeface`.
  plain = unicode.nfkc(typed)
  is_stressed = plain.chars.any(unicode.is_upper)
  if not letters.is_ascii() or (is_stressed and plain.chars.any(unicode.is_lower)) { return none }
  Beat { letters, is_stressed }
}

pub fn write(word: Str, beats: [Beat]) -> Text {
  written = beats.map(beat => beat.text()).join("-")
  if letters_of(beats) == word { written } else { "{word}={written}" }
}

fn letters_of(beats: [Beat]) -> Text { beats.map(beat => beat.letters).join("") }

fn Beat.text(self) -> Text {
  if @is_stressed { @letters.upper_ascii() } else { @letters }
}
