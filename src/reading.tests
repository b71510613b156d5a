import ./helpers { saying, scansion }
import ./rumors { Rumor }
import ./syllables { Vowel }
import ./typefaces { Typeface }

test "a rumor reads the same in any typeface, and with invisible joiners" (rumor: Rumor) {
  plain = Rumor { ..rumor, times: 1 }.typed()
  typeface = each(Typeface.all)
  joiner = each("", "\u{ad}", "\u{200c}", "\u{200d}", "\u{2060}", "\u{feff}")
  expect read(typeface.set(plain, joiner)) == read(plain)
}

test "a typeface makes no difference to any word, title, ordinal or entry" (drawn: Rumor) {
  pangram = "the quick brown fox jumps over the lazy dog"
  rumor = "{Rumor { ..drawn, times: 1 }.typed()} {pangram} {pangram.upper_ascii()} "
    + "Mrs. Zen's 21st cafe\u{301} isn't dr.Po's 4x4"
  line = "ca-FE\u{301} Zen's=ZEN-zes x={pangram.replace(" ", "-")} po={pangram.upper_ascii().replace(" ", "-")}"
  typeface = each(Typeface.all)
  expect read(typeface.set(rumor)) == read(rumor)

  given = saying(line)
  styled = saying(typeface.set(line))
  expect read(typeface.set(rumor), given) == read(rumor, given)
  expect read(rumor, styled) == read(rumor, given)
}

test "digits, accents, other scripts and words with no vowel all have a rhythm" {
  expect scansion("27 cats") == "TWEN-ty SE-ven CATS."
  expect scansion("Niccolò") == "nic-CO-lo."
  expect scansion("hmm") == "HMM."
  expect read("新しい帽子").size == 5
  expect read("모자").size == 2
}

test "27 is twenty seven, and 1st is first" {
  expect scansion("She owes 27 ducats") == "she OWES TWEN-ty SE-ven DU-cats."
  expect scansion("1st") == "FIRST."
}

test "titles and & are said, with no pause" {
  expect scansion("Mr. Rossi & Dr. Bell") == "MIS-ter ROS-si and DOC-tor BELL."
}

test "an uncorrected word keeps its vowel, even with an entry that agrees" {
  (word, vowel) = each(
    ("JOHN", Vowel.aw),
    ("SHAH", Vowel.a),
    ("EYE", Vowel.eh),
    ("RYAN", Vowel.ih),
    ("Y", Vowel.uh),
  )
  expect read(word, saying(each("", word))).map(syllable => syllable.vowel) == [vowel]
}

test "an entry that agrees with the guess keeps the guess's vowels" {
  // By its own letters, "PO" would rhyme with "go".
  expect read("police", saying(each("PO-lice", "Police=PO-lice"))) == read("police")
  expect read("police")[0].vowel == :aw
  expect read("police", saying("PO-LICE"))[0].vowel == :oh
}
