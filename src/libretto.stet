// The story in print, to follow along with.
import unicode
import ./entries
import ./reading
import ./stories { Story, Turn }
import ./syllables { Ending, Syllable }
import ./tellings { Flourish, Telling }
import ./words { Word }

type Line { ms: Int, cells: List<Text> }

pub fn write(story: Story) -> Text {
  race = story.race
  var lines = story.turns().map(turn => line_for(story.phrase, turn))
  lines.append([
    Line {
      ms: race.left.source.starts_ms(),
      cells: ["", "a passerby", "mutters", plain(story.phrase)],
    },
    Line {
      ms: race.won_ms(),
      cells: [race.winner.name, story.winner().name, "cackles", "(first to the bridge)"],
    },
    Line { ms: story.baker_ms(), cells: ["", "the baker, very small", "", plain(story.sentence)] },
  ])

  rows = lines.sorted_by(line => line.ms).map(line => [clock(line.ms)] + line.cells)
  unicode.format_table(rows, [:right, :left, :left, :left, :left])
}

// The baker's line, with each word written as an entry.
pub fn write_beats(words: [Word]) -> Text {
  written = words.map(word => entries.write(word.key(), reading.beats(word)) + gap(word.ending))
  end_line(written.join(""))
}

fn line_for(phrase: [Syllable], turn: Turn) -> Line {
  telling = turn.retelling.telling
  twist = telling.twist else panic("a retelling has a twist")
  who = "{turn.neighbor.name}, {turn.neighbor.throat.timbre.name}"
  Line {
    ms: turn.retelling.starts_ms(),
    cells: [turn.side.name, who, twist.way.name, write_telling(phrase, telling)],
  }
}

fn clock(ms: Int) -> Text { "{ms / 60_000}:{(ms / 1000 % 60).zero_pad(2)}" }

fn plain(phrase: [Syllable]) -> Text { write_telling(phrase, tellings.truth(phrase.size)) }

fn write_telling(phrase: [Syllable], telling: Telling) -> Text {
  var line = ""
  for at, syllable in phrase {
    line.add(embellish(syllable, telling.flourishes[at]))
    line.add(gap(syllable.ending))
  }

  end_line(line)
}

table gap(ending: Ending) -> Str {
  :nothing  => ""
  :word     => " "
  :clause   => ", "
  :question => "? "
}

fn end_line(line: Str) -> Text { line.trim().trim_suffix(",") }

// Each level adds one mark: ^ for higher, another letter for longer and ~ for a trill.
fn embellish(syllable: Syllable, flourish: Flourish) -> Text {
  (start, end) = cut_at_marks(syllable)
  held = start.last_bytes(1).repeat(flourish.longer)
  text = "{"^".repeat(flourish.higher)}{start}{held}{"~".repeat(flourish.trill)}{end}"
  if flourish.higher > 0 { text.upper_ascii() } else { text }
}

// The marks of a hold or a trill follow the vowel. A bare "nt" has none, and is held on its n.
fn cut_at_marks(syllable: Syllable) -> (Text, Str) {
  if syllable.is_bare_nt { return ("n", "t") }
  (syllable.spelling.before + syllable.spelling.vowels, syllable.spelling.after)
}
