// Short ways for a test to give corrections, and to see what becomes of a rumor.
import ./corrections { Corrections }
import ./libretto
import ./races { Houses }
import ./reading
import ./stories { Story }

// The corrections that this line gives, after --say.
pub fn saying(line: Str) -> Corrections { Corrections { said: corrections.parse_said(line) } }

// What --beats prints.
pub fn beats_line(rumor: Str, given: Corrections = Corrections {}) -> Text {
  libretto.write_beats(reading.find_words(rumor, given))
}

pub fn story_of(
  rumor: Str,
  seed: Int,
  given: Corrections = Corrections {},
  houses: Houses? = none,
) -> Story {
  stories.plan(rumor, seed, given, houses) else panic("no story")
}
