import ./helpers { saying }
import ./reading

test "a beat has the vowel that its own letters suggest" {
  (beat, rhyme) = each(
    ("FAY", "day"),
    ("LICE", "night"),
    ("TEL", "bell"),
    ("VAWN", "saw"),
    ("nt", "hmm"),
    ("lion", "on"),
    ("LEAGUE", "see"),
    ("WEDNES", "bell"),
  )
  corrected = reading.read("café", saying("cafe=ca-{beat}"))[1]
  expected = reading.read(rhyme)[0]
  expect (corrected.vowel, corrected.glide) == (expected.vowel, expected.glide)
  expect corrected.spelling.text() == beat.lower_ascii()
}

// All that the sound is made from, when a word is given these beats.
fn sound_of(beats: Str) -> List<Syllable> {
  spelling = Spelling { before: "", vowels: "a", after: "" }
  reading.read("name", saying("name={beats}")).map(syllable => Syllable { ..syllable, spelling })
}

test "a pronouncing guide's respellings have the vowels that it means" {
  (respelled, plain) = each(
    ("ROH-za", "RO-za"),
    ("JOHN", "JO"),
    ("jo-VAH-nee", "jo-VAR-nee"),
    ("EYE-van", "IGH-van"),
    ("EYEN-stine", "INE-stine"),
    ("eye-REEN", "uy-REEN"),
    ("igh-REEN", "uy-REEN"),
    ("HYOO", "HOO"),
    ("KYAH-ra", "KAR-ra"),
  )
  expect sound_of(respelled) == sound_of(plain)
}

test "those letters are read as usual where they aren't the whole vowel, or lack its stress" {
  (respelled, plain) = each(
    ("OOH", "OO"),
    ("YEAH", "YEE"),
    ("EIGHT", "AY"),
    ("BYE", "BY"),
    ("KYIV", "KIV"),
    ("HAN-nah", "HAN-nuh"),
    ("roh-ZET", "ro-ZET"),
  )
  expect sound_of(respelled) == sound_of(plain)
}

// README.md's spelling of each vowel, and the others that it promises. `marked` is the letters that
// the libretto's marks follow.
table GuideVowel | letters: Str | marked: Str | sounds: (Vowel, Vowel) | needs_stress: Bool {
  hat            | "at"         | "a"         | (:a, :a)               | true
  car            | "ar"         | "a"         | (:ah, :ah)             | false
  spa            | "ah"         | "a"         | (:ah, :ah)             | true
  day            | "ay"         | "ay"        | (:eh, :ee)             | false
  saw            | "aw"         | "aw"        | (:aw, :aw)             | false
  bed            | "eh"         | "e"         | (:eh, :eh)             | true
  see            | "ee"         | "ee"        | (:ee, :ee)             | false
  her            | "er"         | "e"         | (:er, :er)             | false
  hid            | "ih"         | "i"         | (:ih, :ih)             | false
  high           | "igh"        | "i"         | (:ah, :ee)             | false
  eye            | "eye"        | "eye"       | (:ah, :ee)             | false
  go             | "oh"         | "o"         | (:oh, :oo)             | true
  goat           | "oa"         | "oa"        | (:oh, :oo)             | false
  too            | "oo"         | "oo"        | (:oo, :oo)             | false
  cow            | "ow"         | "ow"        | (:ah, :oo)             | false
  boy            | "oy"         | "oy"        | (:aw, :ee)             | false
  cup            | "uh"         | "u"         | (:uh, :uh)             | false
}

const consonants: List<Text> = [
  "", "b", "c", "d", "f", "g", "h", "j", "k", "l", "m", "n", "p", "r", "s", "t", "v", "x", "z",
  "ch", "ng", "sh", "st", "th",
]

fn sung(beat: Str, is_stressed: Bool) -> Syllable {
  typed = if is_stressed { beat.upper_ascii() } else { beat.lower_ascii() }
  reading.read("name", saying("name=la-{typed}"))[1]
}

test "each vowel's spelling gives that vowel, whatever consonants are around it" {
  (guide, is_stressed) = (each(GuideVowel.all), each(true, false))
  if guide.needs_stress and not is_stressed { return }

  var starts = consonants + ["w", "y", "qu"]
  if guide.letters[0] is 'a' | 'o' | 'u' { starts += consonants.map(start => "{start}y") }
  for start in starts {
    for end in consonants {
      beat = "{start}{guide.letters}{end}"
      Syllable { spelling, vowel, glide, .. } = sung(beat, is_stressed)
      expect (beat, (vowel, glide)) == (beat, guide.sounds)
      expect spelling.before + spelling.vowels == "{start}{guide.marked}"
    }
  }
}

test "the guide spells every vowel that a voice has" {
  expect Vowel.all.all(vowel => GuideVowel.all.any(guide => guide.sounds.0 == vowel))
}

test "a beat's only vowel letter is its vowel, and needs no consonant before it" {
  (letter, is_stressed) = (each("a", "e", "i", "o", "u", "y"), each(true, false))
  for first in consonants {
    for second in consonants {
      ending = "{letter}{first}{second}"
      led = sung("r{ending}", is_stressed)
      spelling = Spelling { before: "", vowels: letter, after: first + second }
      expect sung(ending, is_stressed) == Syllable { ..led, spelling, onset: :open }
    }
  }
}

test "a y with no other vowel in its beat is the vowel" {
  (lone, plain) =
    each(("VER-y", "VER-ee"), ("CIT-y", "CIT-ee"), ("MAR-ys", "MAR-ees"), ("Y", "IGH"))
  expect sound_of(lone) == sound_of(plain)
}
