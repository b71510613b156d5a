// The story in print, to follow along with.
import unicode
import ./stories { Story, Turn }
import ./syllables { Spelling, Syllable }
import ./tellings { Flourish, Telling }

pub fn write(story: Story) -> Text {
  race = story.race
  mutter = plain(story.phrase)
  var rows = List<List<Text>>()
  rows.push([clock(race.left.source.starts_ms()), "", "a passerby", "mutters", mutter])
  for turn in story.turns() { rows.push(row(story.phrase, turn)) }

  winner = story.winner()
  rows.push([
    clock(race.won_ms()),
    race.winner.name,
    winner.name,
    "cackles",
    "(first to the bridge)",
  ])
  rows.push([clock(story.baker_ms()), "", "the baker, very small", "", plain(story.sentence)])
  unicode.format_table(rows, [:right, :left, :left, :left, :left])
}

fn row(phrase: [Syllable], turn: Turn) -> List<Text> {
  telling = turn.retelling.telling
  twist = telling.twist else panic("a retelling has a twist")
  who = "{turn.neighbor.name}, {turn.neighbor.throat.timbre.name}"
  [clock(turn.retelling.starts_ms()), turn.side.name, who, twist.way.name, spell(phrase, telling)]
}

fn clock(ms: Int) -> Text { "{ms / 60_000}:{(ms / 1000 % 60).zero_pad(2)}" }

fn plain(phrase: [Syllable]) -> Text { spell(phrase, tellings.truth(phrase.size)) }

fn spell(phrase: [Syllable], telling: Telling) -> Text {
  var line = ""
  for at, syllable in phrase {
    line.add(embellish(syllable.spelling, telling.flourishes[at]))
    line.add(match syllable.ending {
      :nothing => ""
      :word => " "
      :clause => ", "
      :question => "? "
    })
  }

  line.trim().trim_suffix(",")
}

// Each level adds one mark: ^ for higher, another letter for longer and ~ for a trill.
fn embellish(spelling: Spelling, flourish: Flourish) -> Text {
  start = spelling.before + spelling.vowels
  held = start.last_bytes(1).repeat(flourish.longer)
  text = "{"^".repeat(flourish.higher)}{start}{held}{"~".repeat(flourish.trill)}{spelling.after}"
  if flourish.higher > 0 { text.upper_ascii() } else { text }
}
