// Short ways for a test to give corrections, and to see what becomes of a rumor.
import ./corrections { Corrections }
import ./libretto
import ./races { Houses }
import ./reading
import ./stories { Story }
import ./words { correct, find_words }

// The corrections that this line gives, after --say.
pub fn saying(line: Str) -> Corrections { Corrections { said: corrections.parse_said(line) } }

// What --beats prints.
pub fn beats_line(rumor: Str, given: Corrections = Corrections {}) -> Text {
  libretto.write_beats(correct(find_words(rumor), given))
}

// Shows the syllables with hyphens between them, and the stressed ones in capitals.
pub fn scansion(sentence: Str) -> Text {
  var shown = ""
  for syllable in reading.read(sentence) {
    text = syllable.spelling.text()
    shown.add(if syllable.is_stressed { text.upper_ascii() } else { text })
    shown.add(match syllable.ending {
      :nothing => "-"
      :word => " "
      :clause => "."
      :question => "?"
    })
  }

  shown
}

// Shows a stressed syllable as X, and any other as x.
pub fn stresses(sentence: Str) -> Text {
  reading.read(sentence).map(syllable => if syllable.is_stressed { "X" } else { "x" }).join("")
}

pub fn story_of(
  rumor: Str,
  seed: Int,
  given: Corrections = Corrections {},
  houses: Houses? = none,
) -> Story {
  stories.plan(rumor, seed, given, houses) else panic("no story")
}
