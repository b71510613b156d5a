import ./delivery
import ./helpers { beats_line, saying, story_of }
import ./reading
import ./rumors { Rumor }
import ./syllables { Syllable }

test "a word's entries go to its occurrences in order, and the last covers the rest" {
  expect beats_line("she, she and she", saying("SHE she")) == "SHE, she and she"
  expect beats_line("she, she and she", saying("she AND SHE")) == "she, SHE AND SHE"
}

test "the first entry with no occurrence left is found" {
  words: List<Text> = ["she", "and", "she"]
  expect saying(each("", "SHE", "AND she SHE")).left_over(words) is none
  expect saying("she and she SHE, he").left_over(words)?.typed == "SHE,"
  expect saying("he she").left_over(words)?.typed == "he"
}

test "a phrasebook's spaces, blank lines and comments are skipped, but still counted" {
  text = "\u{feff}# Names\r\n\r\n \tho-TEL\u{a0}\r\n  # po-LICE\n \n"
  expect parse_phrasebook(text) == parse_said("ho-TEL").map(said => said.entry)

  bad = each("Giu-SEP-pe", "po-LICE,", "po-LICE ho-TEL", "po-LICE # them")
  expect parse_phrasebook("{text} {bad}") fails Refusal.malformed_line(_, 6)
}

type Name = ann | bo | cy

// Each entry has its own number of beats, which tells them apart.
test "entries are given out as a slow model gives them" (
  rumor: List<Name>,
  said: List<Name>,
  book: List<Name>,
) {
  var all = List<Text>()
  for at, name in said + book { all.push("{name.name}={"la-".repeat(at)}LA") }
  given = Corrections {
    said: parse_said(all[..said.size].join(" ")),
    phrasebook: parse_phrasebook(all[said.size..].join("\n")),
  }

  words = rumor.map(name => copy name.name)
  assigned = given.assign(words)
  for at, name in rumor {
    var expected = book.find_last_where(other => other == name).map(line => said.size + line)
    earlier = rumor[..at].count(other => other == name)
    for place, named in said {
      if named == name and said[..place].count(other => other == name) <= earlier {
        expected = place
      }
    }

    expect assigned[at].map(entry => entry.beats.size - 1) == expected
  }

  expect (given.left_over(words) is none) == Name.all.all(
    name => said.count(other => other == name) <= rumor.count(other => other == name)
  )
}

test "an entry matches a whole word, however that's typed" {
  expect beats_line("HÔTEL 𝐡𝐨𝐭𝐞𝐥 ‘ho’tel’ hotels", saying("ho-TEL"))
    == "ho-TEL ho-TEL ho-TEL HO-tels"
}

test "numbers, titles and & go by their words" {
  expect beats_line("Dr. & 21st", saying("doctor=DOC AND twen-TY first Dr=NO"))
    == "doctor=DOC AND twen-TY first"
}

test "a word in another script goes by its own letters, and not by their stand-ins" {
  expect beats_line("м ч di") == "м=DI ч=DI DI"
  expect beats_line("м ч di", saying("М=EM")) == "м=EM ч=DI DI"
  expect beats_line("м ч di", saying("di")) == "м=DI ч=DI di"
}

test "pauses and questions come only from the rumor" {
  expect beats_line("police? the hotel. no", saying(" po-LICE, ? THE?\n\tho-,TEL\u{a0}no?"))
    == "po-LICE? THE ho-TEL, no"
}

test "the uncorrected line, given back, changes nothing" (drawn: Rumor, text: Text) {
  rumor = each(drawn.typed(), text, "didn't didnt n't dn't Mr's Mrs. м ч di Þór ﷺ नमस्ते ΝΙΚΟΣ")
  expect reading.read(rumor, saying(beats_line(rumor))) == reading.read(rumor)
}

// Entries for the words that a Rumor is made of. Some agree with the guess.
table Mend  | typed: Str {
  flat      | "hat"
  loud      | "THE"
  same      | "BA-ker"
  recut     | "BAK-er"
  moved     | "ba-KER"
  negative  | "IS-n't"
  fewer     | "PIA-no"
  more      | "gondolier=GON-do-lee-AIR"
  number    | "nine=NI-ner"
  ampersand | "AND"
  drawn_out | "hmm=HM-MM-MM-MM-MM-MM-MM-MM-MM-MM-MM-MM-MM-MM-MM-MM-MM-MM-MM-MM-MM-MM"
}

fn mending(mends: [Mend]) -> Corrections { saying(mends.map(mend => mend.typed).join(" ")) }

test "corrections never change the cast" (rumor: Rumor, seed: Int, mends: List<Mend>) {
  expect story_of(rumor.typed(), seed, mending(mends)).cast == story_of(rumor.typed(), seed).cast
}

// The sound and the libretto are made from the story alone.
test "a corrected line, given back, makes the same story" (
  drawn: Rumor,
  text: Text,
  seed: Int,
  mends: List<Mend>,
) {
  (rumor, given) = ("{drawn.typed()} {text}", mending(mends))
  expect story_of(rumor, seed, saying(beats_line(rumor, given))) == story_of(rumor, seed, given)
}

// Every beat is followed by a space, and is in capitals if it's stressed.
fn chant(phrase: [Syllable]) -> Text {
  phrase
    .map(syllable => {
      letters = syllable.spelling.text()
      "{if syllable.is_stressed { letters.upper_ascii() } else { letters }} "
    })
    .join("")
}

test "everyone is given the beats and stress that are shown" (rumor: Rumor, mends: List<Mend>) {
  var shown = ""
  for entry in beats_line(rumor.typed(), mending(mends)).words() {
    beats = entry.cut('=').1 else entry
    shown += beats.trim_suffix(",").trim_suffix("?").replace("-", " ") + " "
  }

  story = story_of(rumor.typed(), 0, mending(mends))
  expect chant(story.sentence) == shown
  expect " {shown}".contains(" {chant(story.phrase)}")
}

test "the five seconds and the juiciest stretch count the corrected beats" {
  expect story_of("a ".repeat(30), 0).phrase.size == 30
  expect story_of("a ".repeat(30), 0, saying("A")).phrase.size == 20
  expect story_of("hat ".repeat(30), 0, saying("hat")).phrase.size == 30

  story = story_of("a ".repeat(30) + ", " + "at ".repeat(15), 0, saying("AT"))
  expect chant(story.phrase) == "AT ".repeat(15)
  expect delivery.plain_length_ms(story.phrase) == 15 * 240 + 210
}

test "the neighbors seize on the corrected stress" {
  var seized = List<Text>()
  for seed in 0..40 {
    story = story_of("the police came to the hotel", seed, saying("po-LICE ho-TEL"))
    for turn in story.turns() {
      twist = turn.retelling.telling.twist else panic("no twist")
      seized.push(story.phrase[twist.at].spelling.text())
    }
  }

  expect seized.count(beat => beat is "lice" | "tel") > seized.size / 2
  expect seized.count(beat => beat is "po" | "ho") < seized.size / 20
}
