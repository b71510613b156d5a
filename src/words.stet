// Splits a sentence into its words, each with the pause that follows it.
import unicode
import ./alphabets { is_part_of_word, spell }
import ./corrections { Corrections }
import ./entries { Entry }
import ./longhand
import ./syllables { Ending }

const question_marks = "?\u{37e}？﹖︖؟՞፧᥅꘏꛷‽⁇⁈⁉❓❔"

// Every script's commas, colons and full stops, as pairs of a first and a last code point.
const terminal_marks =
  unicode.property_ranges("Terminal_Punctuation") else panic("no such property")

// The letters are always a to z.
pub type Word {
  pub readonly typed: Text,
  pub readonly letters: Text,
  pub readonly ending: Ending,
  pub readonly correction: Entry? = none,
} where letters.is_ascii()

pub fn Word.key(self) -> Text { alphabets.key(@typed) }

// Numbers, titles and & are written out first. The last word always ends a clause.
pub fn find_words(sentence: Str) -> List<Word> {
  claim never panics

  var words = split_words(longhand.write(sentence))
  if edit words.last() is some(last) {
    if last.ending is :word { last.ending = :clause }
  }

  words
}

// Gives each word the entry that goes to it, if any.
pub fn correct(take words: List<Word>, given: Corrections) -> List<Word> {
  if given.is_empty() { return words }  // This saves working out the keys.
  assigned = given.assign(words.map(word => word.key()))
  for at, entry in assigned { words[at].correction = entry }
  words
}

fn split_words(sentence: Str) -> List<Word> {
  var words = List<Word>(), typed = ""
  for c in "{sentence} ".chars {
    if is_part_of_word(c) {
      typed.push_char(c)
      continue
    }

    letters = spell(typed)
    if not letters.is_empty() { words.push(Word { typed, letters, ending: :word }) }
    typed.clear()

    // A question stays one whatever marks follow it, as in "really?!".
    if punctuation(c) is some(ending) and edit words.last() is some(last) {
      if last.ending is not :question { last.ending = ending }
    }
  }

  words
}

fn punctuation(c: Char) -> Ending? {
  if question_marks.chars.has(c) { return :question }
  is_terminal =
    terminal_marks.chunks(2).any(range => range is [first, last] and first <= Int(c) <= last)
  if is_terminal or c is '…' | '—' | '―' { :clause } else { none }
}
