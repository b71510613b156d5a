import ./delivery
import ./helpers { beats_line, saying, story_of }
import ./reading
import ./rumors { Rumor }
import ./syllables { Spelling, Syllable, Vowel }

test "a word's entries go to its occurrences in order, and the last covers the rest" {
  expect beats_line("she, she and she", saying("SHE she")) == "SHE, she and she"
  expect beats_line("she, she and she", saying("she AND SHE")) == "she, SHE AND SHE"
}

test "the first entry with no occurrence left is found" {
  words: List<Text> = ["she", "and", "she"]
  expect saying(each("", "SHE", "AND she SHE")).left_over(words) is none
  expect saying("she and she SHE, he").left_over(words)?.typed == "SHE,"
  expect saying("he she").left_over(words)?.typed == "he"
}

test "a phrasebook's spaces, blank lines and comments are skipped, but still counted" {
  text = "\u{feff}# Names\r\n\r\n \tho-TEL\u{a0}\r\n  # po-LICE\n \n"
  expect parse_phrasebook(text) == parse_said("ho-TEL").map(said => said.entry)

  bad = each("Giu-SEP-pe", "po-LICE,", "po-LICE ho-TEL", "po-LICE # them")
  expect parse_phrasebook("{text} {bad}") fails Refusal.malformed_line(_, 6)
}

type Name = ann | bo | cy

// Each entry has its own number of beats, which tells them apart.
test "entries are given out as a slow model gives them" (
  rumor: List<Name>,
  said: List<Name>,
  book: List<Name>,
) {
  var all = List<Text>()
  for at, name in said + book { all.push("{name.name}={"la-".repeat(at)}LA") }
  given = Corrections {
    said: parse_said(all[..said.size].join(" ")),
    phrasebook: parse_phrasebook(all[said.size..].join("\n")),
  }

  words = rumor.map(name => copy name.name)
  assigned = given.assign(words)
  for at, name in rumor {
    var expected = book.find_last_where(other => other == name).map(line => said.size + line)
    earlier = rumor[..at].count(other => other == name)
    for place, named in said {
      if named == name and said[..place].count(other => other == name) <= earlier {
        expected = place
      }
    }

    expect assigned[at].map(entry => entry.beats.size - 1) == expected
  }

  expect (given.left_over(words) is none) == Name.all.all(
    name => said.count(other => other == name) <= rumor.count(other => other == name)
  )
}

test "an entry matches a whole word, however that's typed" {
  expect beats_line("HÔTEL 𝐡𝐨𝐭𝐞𝐥 ‘ho’tel’ hotels", saying("ho-TEL"))
    == "ho-TEL ho-TEL ho-TEL HO-tels"
}

test "numbers, titles and & go by their words" {
  expect beats_line("Dr. & 21st", saying("doctor=DOC AND twen-TY first Dr=NO"))
    == "doctor=DOC AND twen-TY first"
}

test "a word in another script goes by its own letters, and not by their stand-ins" {
  expect beats_line("м ч di") == "м=DI ч=DI DI"
  expect beats_line("м ч di", saying("М=EM")) == "м=EM ч=DI DI"
  expect beats_line("м ч di", saying("di")) == "м=DI ч=DI di"
}

test "pauses and questions come only from the rumor" {
  expect beats_line("police? the hotel. no", saying(" po-LICE, ? THE?\n\tho-,TEL\u{a0}no?"))
    == "po-LICE? THE ho-TEL, no"
}

test "a beat has the vowel that its own letters suggest" {
  (beat, rhyme) = each(
    ("FAY", "day"),
    ("LICE", "night"),
    ("TEL", "bell"),
    ("VAWN", "saw"),
    ("nt", "hmm"),
    ("lion", "on"),
    ("LEAGUE", "see"),
    ("WEDNES", "bell"),
  )
  corrected = reading.read("café", saying("cafe=ca-{beat}"))[1]
  expected = reading.read(rhyme)[0]
  expect (corrected.vowel, corrected.glide) == (expected.vowel, expected.glide)
  expect corrected.spelling.text() == beat.lower_ascii()
}

// All that the sound is made from, when a word is given these beats.
fn sound_of(beats: Str) -> List<Syllable> {
  spelling = Spelling { before: "", vowels: "a", after: "" }
  reading.read("name", saying("name={beats}")).map(syllable => Syllable { ..syllable, spelling })
}

test "a pronouncing guide's respellings have the vowels that it means" {
  (respelled, plain) = each(
    ("ROH-za", "RO-za"),
    ("JOHN", "JO"),
    ("jo-VAH-nee", "jo-VAR-nee"),
    ("EYE-van", "IGH-van"),
    ("EYEN-stine", "INE-stine"),
    ("eye-REEN", "uy-REEN"),
    ("igh-REEN", "uy-REEN"),
    ("HYOO", "HOO"),
    ("KYAH-ra", "KAR-ra"),
  )
  expect sound_of(respelled) == sound_of(plain)
}

test "those letters are read as usual where they aren't the whole vowel, or lack its stress" {
  (respelled, plain) = each(
    ("OOH", "OO"),
    ("YEAH", "YEE"),
    ("EIGHT", "AY"),
    ("BYE", "BY"),
    ("KYIV", "KIV"),
    ("HAN-nah", "HAN-nuh"),
    ("roh-ZET", "ro-ZET"),
  )
  expect sound_of(respelled) == sound_of(plain)
}

// README.md's spelling of each vowel, and the others that it promises. `marked` is the letters that
// the libretto's marks follow.
table Key | letters: Str | marked: Str | sounds: (Vowel, Vowel) | needs_stress: Bool {
  hat     | "at"         | "a"         | (:a, :a)               | true
  car     | "ar"         | "a"         | (:ah, :ah)             | false
  spa     | "ah"         | "a"         | (:ah, :ah)             | true
  day     | "ay"         | "ay"        | (:eh, :ee)             | false
  saw     | "aw"         | "aw"        | (:aw, :aw)             | false
  bed     | "eh"         | "e"         | (:eh, :eh)             | true
  see     | "ee"         | "ee"        | (:ee, :ee)             | false
  her     | "er"         | "e"         | (:er, :er)             | false
  hid     | "ih"         | "i"         | (:ih, :ih)             | false
  high    | "igh"        | "i"         | (:ah, :ee)             | false
  eye     | "eye"        | "eye"       | (:ah, :ee)             | false
  go      | "oh"         | "o"         | (:oh, :oo)             | true
  goat    | "oa"         | "oa"        | (:oh, :oo)             | false
  too     | "oo"         | "oo"        | (:oo, :oo)             | false
  cow     | "ow"         | "ow"        | (:ah, :oo)             | false
  boy     | "oy"         | "oy"        | (:aw, :ee)             | false
  cup     | "uh"         | "u"         | (:uh, :uh)             | false
}

const consonants: List<Text> = [
  "", "b", "c", "d", "f", "g", "h", "j", "k", "l", "m", "n", "p", "r", "s", "t", "v", "x", "z",
  "ch", "ng", "sh", "st", "th",
]

fn sung(beat: Str, is_stressed: Bool) -> Syllable {
  typed = if is_stressed { beat.upper_ascii() } else { beat.lower_ascii() }
  reading.read("name", saying("name=la-{typed}"))[1]
}

test "each vowel's spelling gives that vowel, whatever consonants are around it" {
  (key, is_stressed) = (each(Key.all), each(true, false))
  if key.needs_stress and not is_stressed { return }

  var starts = consonants + ["w", "y", "qu"]
  if key.letters[0] is 'a' | 'o' | 'u' { starts += consonants.map(start => "{start}y") }
  for start in starts {
    for end in consonants {
      beat = "{start}{key.letters}{end}"
      Syllable { spelling, vowel, glide, .. } = sung(beat, is_stressed)
      expect (beat, (vowel, glide)) == (beat, key.sounds)
      expect spelling.before + spelling.vowels == "{start}{key.marked}"
    }
  }
}

test "the key spells every vowel that a voice has" {
  expect Vowel.all.all(vowel => Key.all.any(key => key.sounds.0 == vowel))
}

test "a beat's only vowel letter is its vowel, and needs no consonant before it" {
  (letter, is_stressed) = (each("a", "e", "i", "o", "u", "y"), each(true, false))
  for first in consonants {
    for second in consonants {
      ending = "{letter}{first}{second}"
      led = sung("r{ending}", is_stressed)
      spelling = Spelling { before: "", vowels: letter, after: first + second }
      expect sung(ending, is_stressed) == Syllable { ..led, spelling, onset: :open }
    }
  }
}

test "a y with no other vowel in its beat is the vowel" {
  (lone, plain) =
    each(("VER-y", "VER-ee"), ("CIT-y", "CIT-ee"), ("MAR-ys", "MAR-ees"), ("Y", "IGH"))
  expect sound_of(lone) == sound_of(plain)
}

test "an uncorrected word keeps its vowel, even with an entry that agrees" {
  (word, vowel) = each(
    ("JOHN", Vowel.aw),
    ("SHAH", Vowel.a),
    ("EYE", Vowel.eh),
    ("RYAN", Vowel.ih),
    ("Y", Vowel.uh),
  )
  expect reading.read(word, saying(each("", word))).map(syllable => syllable.vowel) == [vowel]
}

test "an entry that agrees with the guess keeps the guess's vowels" {
  // By its own letters, "PO" would rhyme with "go".
  expect reading.read("police", saying(each("PO-lice", "Police=PO-lice"))) == reading.read("police")
  expect reading.read("police")[0].vowel == :aw
  expect reading.read("police", saying("PO-LICE"))[0].vowel == :oh
}

test "the uncorrected line, given back, changes nothing" (drawn: Rumor, text: Text) {
  rumor = each(drawn.typed(), text, "didn't didnt n't dn't Mr's Mrs. м ч di Þór ﷺ नमस्ते ΝΙΚΟΣ")
  expect reading.read(rumor, saying(beats_line(rumor))) == reading.read(rumor)
}

// Entries for the words that a Rumor is made of. Some agree with the guess.
table Mend  | typed: Str {
  flat      | "hat"
  loud      | "THE"
  same      | "BA-ker"
  recut     | "BAK-er"
  moved     | "ba-KER"
  negative  | "IS-n't"
  fewer     | "PIA-no"
  more      | "gondolier=GON-do-lee-AIR"
  number    | "nine=NI-ner"
  ampersand | "AND"
  drawn_out | "hmm=HM-MM-MM-MM-MM-MM-MM-MM-MM-MM-MM-MM-MM-MM-MM-MM-MM-MM-MM-MM-MM-MM"
}

fn mending(mends: [Mend]) -> Corrections { saying(mends.map(mend => mend.typed).join(" ")) }

test "corrections never change the cast" (rumor: Rumor, seed: Int, mends: List<Mend>) {
  expect story_of(rumor.typed(), seed, mending(mends)).cast == story_of(rumor.typed(), seed).cast
}

// The sound and the libretto are made from the story alone.
test "a corrected line, given back, makes the same story" (
  drawn: Rumor,
  text: Text,
  seed: Int,
  mends: List<Mend>,
) {
  (rumor, given) = ("{drawn.typed()} {text}", mending(mends))
  expect story_of(rumor, seed, saying(beats_line(rumor, given))) == story_of(rumor, seed, given)
}

// Every beat is followed by a space, and is in capitals if it's stressed.
fn chant(phrase: [Syllable]) -> Text {
  phrase
    .map(syllable => {
      letters = syllable.spelling.text()
      "{if syllable.is_stressed { letters.upper_ascii() } else { letters }} "
    })
    .join("")
}

test "everyone is given the beats and stress that are shown" (rumor: Rumor, mends: List<Mend>) {
  var shown = ""
  for entry in beats_line(rumor.typed(), mending(mends)).words() {
    beats = entry.cut('=').1 else entry
    shown += beats.trim_suffix(",").trim_suffix("?").replace("-", " ") + " "
  }

  story = story_of(rumor.typed(), 0, mending(mends))
  expect chant(story.sentence) == shown
  expect " {shown}".contains(" {chant(story.phrase)}")
}

test "the five seconds and the juiciest stretch count the corrected beats" {
  expect story_of("a ".repeat(30), 0).phrase.size == 30
  expect story_of("a ".repeat(30), 0, saying("A")).phrase.size == 20
  expect story_of("hat ".repeat(30), 0, saying("hat")).phrase.size == 30

  story = story_of("a ".repeat(30) + ", " + "at ".repeat(15), 0, saying("AT"))
  expect chant(story.phrase) == "AT ".repeat(15)
  expect delivery.plain_length_ms(story.phrase) == 15 * 240 + 210
}

test "the neighbors seize on the corrected stress" {
  var seized = List<Text>()
  for seed in 0..40 {
    story = story_of("the police came to the hotel", seed, saying("po-LICE ho-TEL"))
    for turn in story.turns() {
      twist = turn.retelling.telling.twist else panic("no twist")
      seized.push(story.phrase[twist.at].spelling.text())
    }
  }

  expect seized.count(beat => beat is "lice" | "tel") > seized.size / 2
  expect seized.count(beat => beat is "po" | "ho") < seized.size / 20
}
