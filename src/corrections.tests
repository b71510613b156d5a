import ./libretto
import ./reading
import ./rumors { Rumor }

fn saying(line: Str) -> Corrections { Corrections { said: parse_said(line) } }

fn beats_line(rumor: Str, given: Corrections) -> Text {
  libretto.write_beats(reading.find_words(rumor, given))
}

test "a word's entries go to its occurrences in order, and the last covers the rest" {
  expect beats_line("she, she and she", saying("SHE she")) == "SHE, she and she"
  expect beats_line("she, she and she", saying("she AND SHE")) == "she, SHE AND SHE"
}

test "an entry matches a whole word, however that's typed" {
  expect beats_line("HÔTEL 𝐡𝐨𝐭𝐞𝐥 ‘ho’tel’ hotels", saying("ho-TEL"))
    == "ho-TEL ho-TEL ho-TEL HO-tels"
}

test "numbers, titles and & go by their words" {
  expect beats_line("Dr. & 21st", saying("doctor=DOC AND twen-TY first Dr=NO"))
    == "doctor=DOC AND twen-TY first"
}

test "a word in another script goes by its own letters, and not by their stand-ins" {
  expect beats_line("м ч di", Corrections {}) == "м=DI ч=DI DI"
  expect beats_line("м ч di", saying("М=EM")) == "м=EM ч=DI DI"
  expect beats_line("м ч di", saying("di")) == "м=DI ч=DI di"
}

test "pauses and questions come only from the rumor" {
  expect beats_line("police? the hotel. no", saying(" po-LICE, ? THE?\n\tho-,TEL\u{a0}no?"))
    == "po-LICE? THE ho-TEL, no"
}

test "a beat has the vowel that its own letters suggest" {
  (beat, rhyme) = each(
    ("FAY", "day"),
    ("LICE", "night"),
    ("TEL", "bell"),
    ("VAWN", "saw"),
    ("nt", "hmm"),
    ("lion", "on"),
    ("LEAGUE", "see"),
    ("WEDNES", "bell"),
  )
  corrected = reading.read("café", saying("cafe=ca-{beat}"))[1]
  expected = reading.read(rhyme)[0]
  expect (corrected.vowel, corrected.glide) == (expected.vowel, expected.glide)
  expect corrected.spelling.text() == beat.lower_ascii()
}

test "an entry that agrees with the guess keeps the guess's vowels" {
  // By its own letters, "PO" would rhyme with "go".
  expect reading.read("police", saying(each("PO-lice", "Police=PO-lice"))) == reading.read("police")
  expect reading.read("police")[0].vowel == :aw
  expect reading.read("police", saying("PO-LICE"))[0].vowel == :oh
}

test "the uncorrected line, given back, changes nothing" (drawn: Rumor, text: Text) {
  rumor = each(drawn.typed(), text, "didn't didnt n't dn't Mr's Mrs. м ч di Þór ﷺ नमस्ते ΝΙΚΟΣ")
  expect reading.read(rumor, saying(beats_line(rumor, Corrections {}))) == reading.read(rumor)
}
