import ./helpers { saying }
import ./rumors { Rumor }
import ./typefaces { Typeface }

// Shows the syllables with hyphens between them, and the stressed ones in capitals.
fn scansion(sentence: Str) -> Text {
  var shown = ""
  for syllable in read(sentence) {
    text = syllable.spelling.text()
    shown.add(if syllable.is_stressed { text.upper_ascii() } else { text })
    shown.add(match syllable.ending {
      :nothing => "-"
      :word => " "
      :clause => "."
      :question => "?"
    })
  }

  shown
}

test "the spec's sentence" {
  expect scansion("the baker bought a new hat") == "the BA-ker BOUGHT a NEW HAT."
  expect read("the baker bought a new hat").map(syllable => syllable.vowel)
    == [:uh, :eh, :er, :aw, :uh, :oo, :a]
}

test "silent and sounded e" {
  expect scansion("baked wanted cakes roses table lonely whale")
    == "BAKED WAN-ted CAKES RO-ses TA-ble LONE-ly WHALE."
}

test "vowels side by side" {
  expect scansion("piano nation going queen away played crying")
    == "pi-A-no NA-tion GO-ing QUEEN a-WAY PLAYED CRY-ing."
}

test "punctuation ends a clause, and an apostrophe doesn't end a word" {
  expect scansion("Well, isn’t it? It's true!") == "WELL.I-snt it?its TRUE."
}

test "a long dash and a Hindi full stop are pauses" {
  expect scansion("he left—she stayed") == "he LEFT.she STAYED."
  expect read("यह सच है। वह आया।").count(syllable => syllable.ends_clause()) == 2
}

test "each script's commas and full stops are pauses, and its question marks ask" {
  for mark in ",.;:!…—―。、，！．｡،؛۔।॥։።፣။។།".chars {
    expect scansion("hat{mark} no") == "HAT.NO."
  }

  for mark in "?\u{37e}？﹖︖؟՞፧᥅꘏꛷❓❔".chars { expect scansion("hat{mark} no") == "HAT?NO." }
}

test "every mark that is listed is heard, whatever else is done to the text" {
  for code in 0..0x2_0000 {
    mark = Char.of(u32(code)) else continue
    if punctuation(mark) is some(ending) { expect read("hat{mark}no")[0].ending == ending }
  }
}

test "a question stays one, whatever other marks are beside it" {
  marks = each("?!", "!?", "?...", "?”,", "? !", "？！", "‽", "⁈", "⁉", "⁇", "؟")
  expect scansion("did he really{marks}") == "DID he REAL-ly?"
  expect scansion("what{marks} no") == "WHAT?NO."
}

test "a vowel sign doesn't break its word" {
  expect read("नमस्ते दुनिया").count(syllable => syllable.ends_word()) == 2
}

test "pasted bold letters are words, an accent can be an apostrophe, and an emoji isn't said" {
  (typed, heard) = each(("the 𝐛𝐚𝐤𝐞𝐫", "the BA-ker."), ("it isn´t", "it I-snt."), ("ℹ️ hat", "HAT."))
  expect scansion(typed) == heard
}

test "a rumor reads the same in any typeface, and with invisible joiners" (rumor: Rumor) {
  plain = Rumor { ..rumor, times: 1 }.typed()
  typeface = each(Typeface.all)
  joiner = each("", "\u{ad}", "\u{200c}", "\u{200d}", "\u{2060}", "\u{feff}")
  expect read(typeface.set(plain, joiner)) == read(plain)
}

test "a typeface makes no difference to any word, title, ordinal or entry" (drawn: Rumor) {
  pangram = "the quick brown fox jumps over the lazy dog"
  rumor = "{Rumor { ..drawn, times: 1 }.typed()} {pangram} {pangram.upper_ascii()} "
    + "Mrs. Zen's 21st cafe\u{301} isn't dr.Po's 4x4"
  line = "ca-FE\u{301} Zen's=ZEN-zes x={pangram.replace(" ", "-")} po={pangram.upper_ascii().replace(" ", "-")}"
  typeface = each(Typeface.all)
  expect read(typeface.set(rumor)) == read(rumor)

  given = saying(line)
  styled = saying(typeface.set(line))
  expect read(typeface.set(rumor), given) == read(rumor, given)
  expect read(rumor, styled) == read(rumor, given)
}

test "whatever is typed for an apostrophe is one" {
  for mark in "'’‘ʼʻ′＇´`".chars { expect read("isn{mark}t") == read("isn't") }
}

test "no picture or invisible character is said" {
  ranges = unicode.property_ranges("Extended_Pictographic") else panic("no such property")
  for code in 0..0x2_0000 {
    c = Char.of(u32(code)) else continue
    is_picture = ranges.chunks(2).any(range => range[0] <= code <= range[1])
    if c == 'Ⓜ' { continue }  // It's a picture too, but is read as the circled letter.
    if is_picture or unicode.is_default_ignorable(c) { expect scansion("{c}") == "" }
  }
}

test "a circled M is a letter, even where it's shown as an emoji" {
  expect scansion(each("Ⓜⓐⓡⓨ", "Ⓜ\u{fe0f}ⓐⓡⓨ")) == "MA-ry."
}

test "other enclosed letters and digits aren't said" {
  for code in 0x2460..0x1_f200 {
    if code is not 0x2460..=0x24b5 | 0x24ea..=0x24ff | 0x3200..=0x32ff | 0x1_f100..=0x1_f1ff {
      continue
    }

    c = Char.of(u32(code)) else continue
    expect scansion("{c}") == ""
  }
}

test "digits, accents, other scripts and words with no vowel all have a rhythm" {
  expect scansion("27 cats") == "TWEN-ty SE-ven CATS."
  expect scansion("Niccolò") == "nic-CO-lo."
  expect scansion("hmm") == "HMM."
  expect read("新しい帽子").size == 5
  expect read("모자").size == 2
}

test "there's nothing to say without letters or digits" {
  expect read(each("", "  ", "?!", "'", "🎩")).is_empty()
}

test "any text can be read, and ends a clause" (sentence: Text) {
  if read(sentence).last() is some(last) { expect last.ends_clause() }
}

table Letter {
  a
  e
  i
  o
  u
  y
  w
  q
  l
  h
  t
  d
  s
  n
  g
}

test "a word's syllables spell the word" (first: Letter, rest: List<Letter>) {
  word = first.name + rest.map(letter => letter.name).join("")
  expect read(word).map(syllable => syllable.spelling.text()).join("") == word
}

test "didn't has two beats, and aren't has one" {
  expect scansion("Maria didn't come home") == "ma-RI-a DI-dnt COME HOME."
  expect scansion("they aren't") == "they ARENT."
}

// Shows a stressed syllable as X, and any other as x.
fn beats(sentence: Str) -> Text {
  read(sentence).map(syllable => if syllable.is_stressed { "X" } else { "x" }).join("")
}

const one_beat_stems: List<Text> = ["ai", "are", "ca", "do", "sha", "were", "wo"]

test "each of English's words in n't has its beats, however it's typed" {
  others = "am could dare did does had has have is may might must need ought should used was would"
  for stem in one_beat_stems + others.words().map(word => copy word) {
    word = "{stem}n't"
    for typed in [word, word.upper_ascii(), "‘{stem}n’t’", Typeface.bold.set(word, "\u{ad}")] {
      expect beats(typed) == if one_beat_stems.has(stem) { "X" } else { "Xx" }
    }
  }
}

test "any other word in n't has two beats, and keeps its letters" (letters: List<Letter>) {
  stem = letters.map(letter => letter.name).join("")
  if not one_beat_stems.has(stem) { expect beats("{stem}n't") == "Xx" }
  expect read("{stem}n't").map(syllable => syllable.spelling.text()).join("") == "{stem}nt"
}

test "a word that only looks like one in n't is read by the usual rules" {
  expect scansion("want parent didnt aunt's wa'nt couldn't've")
    == "WANT PA-rent DIDNT AUNTS WANT COULDNTVE."
}

test "hundred, ninety, million and forty have two beats, stressed on the first" {
  expect ["hundred", "ninety", "million", "forty"].map(word => beats(word)).join(" ")
    == "Xx Xx Xx Xx"
}

// Every word that a number can turn into, by its beats. A teen may be stressed at either end, and
// here it's stressed as in counting.
const number_words: List<(Text, Text)> = [
  ("X", "one two three four five six eight nine ten twelve point"),
  ("X", "first third fourth fifth sixth eighth ninth tenth twelfth"),
  ("Xx", "zero seven thirteen fourteen fifteen sixteen eighteen nineteen"),
  ("Xx", "zeroth second seventh thirteenth fourteenth fifteenth sixteenth eighteenth nineteenth"),
  ("Xx", "twenty thirty forty fifty sixty eighty ninety"),
  ("Xx", "hundred thousand million hundredth thousandth millionth"),
  ("xXx", "eleven eleventh"),
  ("Xxx", "seventeen seventeenth seventy"),
  ("Xxx", "twentieth thirtieth fortieth fiftieth sixtieth eightieth ninetieth"),
  ("Xxxx", "seventieth"),
]

test "every number word has its true beats and stress, and keeps its letters and its ending" {
  for (expected, words) in number_words {
    for word in words.words() {
      expect (word, beats(word)) == (word, expected)
      expect read(word.upper_ascii()) == read(word)
      expect scansion("{word}? {word} hat").lower_ascii().replace("-", "") == "{word}?{word} hat."
    }
  }
}

test "27 is twenty seven, and 1st is first" {
  expect scansion("She owes 27 ducats") == "she OWES TWEN-ty SE-ven DU-cats."
  expect scansion("1st") == "FIRST."
}

test "titles and & are said, with no pause" {
  expect scansion("Mr. Rossi & Dr. Bell") == "MIS-ter ROS-si and DOC-tor BELL."
}
