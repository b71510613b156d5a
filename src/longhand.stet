// Writes a rumor out as if its numbers, titles and ampersands had been typed as words.
import unicode
import ./alphabets { is_apostrophe, is_part_of_word, is_silent_in_word, is_spoken_letter }
import ./numbers

// The words for what a text starts with, and the text that comes after that.
type Expansion { words: Text, rest: [Char] }

// All else stays exactly as it was typed, because the result is part of the seed.
pub fn write(rumor: Str) -> Text {
  claim never panics

  chars = rumor.char_list()
  var written = "", rest = chars[..], is_in_word = false
  while rest.first() is some(c) {
    expansion = expand(rest, is_in_word) else {
      written.push_char(c)
      if not is_silent_in_word(c) { is_in_word = is_spoken_letter(c) }
      rest = rest[1..]
      continue
    }

    if is_in_word { written.push(' ') }
    written.add(expansion.words)
    rest = expansion.rest
    touches_next = not cut_letters(rest).0.is_empty()
    if touches_next { written.push(' ') }
    is_in_word = not touches_next
  }

  written
}

fn expand(text: [Char], is_in_word: Bool) -> Expansion? {
  match text {
    ['&', ..] => Expansion { words: "and", rest: text[1..] }
    [first, ..] if is_spoken_letter(first) and not is_in_word => expand_title(text)
    else => expand_number(text)
  }
}

table title(letters: Str) -> Text? {
  "mr"  => "mister"
  "mrs" => "missus"
  "ms"  => "miz"
  "dr"  => "doctor"
  else  => none
}

fn expand_title(text: [Char]) -> Expansion? {
  (letters, rest) = cut_letters(text)
  words = try title(letters)

  // It has to be the whole word, and an apostrophe doesn't end one.
  if rest.first_where(c => not is_silent_in_word(c)) is some(next) and is_spoken_letter(next) {
    return none
  }

  Expansion { words, rest: if rest is ['.', ..] { rest[1..] } else { rest } }
}

fn expand_number(text: [Char]) -> Expansion? {
  var whole = leading_digits(text)
  if whole.is_empty() { return none }

  var rest = text[whole.size..]
  can_be_grouped = whole.size <= 3
  while can_be_grouped and rest is [',', ..] {
    group = leading_digits(rest[1..])
    if group.size != 3 { break }
    whole.extend(group)
    rest = rest[1 + group.size..]
  }

  var words = numbers.cardinal(whole)
  while rest is ['.', ..] {
    decimals = leading_digits(rest[1..])
    if decimals.is_empty() { break }
    words.add(" point {numbers.singly(decimals)}")
    rest = rest[1 + decimals.size..]
  }

  if cut_letters(rest) is ("st" | "nd" | "rd" | "th", after) {
    return Expansion { words: numbers.ordinal(words), rest: after }
  }

  Expansion { words, rest }
}

fn leading_digits(text: [Char]) -> List<numbers.Digit> {
  claim result.size <= text.size

  var digits = List<numbers.Digit>()
  for c in text { digits.push(unicode.digit_value(c) else break) }
  digits
}

// Returns the letters that a text starts with, as they're read, and what comes after them. They
// stop at an apostrophe, so that the 's of "21st's" stays on the end of its word.
fn cut_letters(text: [Char]) -> (Text, [Char]) {
  end = text.find_where(c => is_apostrophe(c) or not is_part_of_word(c)) else text.size
  (alphabets.spell(Text.from_chars(text[..end])), text[end..])
}
