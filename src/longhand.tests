import ./reading
import ./stories
import ./typefaces { Typeface }

// The words that are heard, with a comma for each pause inside the rumor.
fn heard(rumor: Str) -> Text {
  syllables = reading.read(rumor).map(syllable => {
    gap = if syllable.ends_clause() { ", " } else if syllable.ends_word() { " " } else { "" }
    syllable.spelling.text() + gap
  })

  syllables.join("").trim_suffix(", ")
}

// The sound and the libretto are made from the story alone.
fn expect_same(typed: Str, words: Str, seed: Int = 0) {
  expect heard(typed) == heard(words)
  expect stories.plan(typed, seed) == stories.plan(words, seed)
}

// Counts aloud to 999. The word at 0 is empty.
fn count_aloud() -> List<Text> {
  ones = "one two three four five six seven eight nine".words().map(word => copy word)
  teens = "ten eleven twelve thirteen fourteen fifteen sixteen seventeen eighteen nineteen"
  var to_99: List<Text> = [""]
  to_99 += ones + teens.words().map(word => copy word)
  for ten in "twenty thirty forty fifty sixty seventy eighty ninety".words() {
    to_99.push(ten)
    to_99 += ones.map(one => "{ten} {one}")
  }

  to_99 + ones.flat_map(one => to_99.map(rest => copy "{one} hundred {rest}".trim()))
}

const counted = count_aloud()

test "the numbers under a thousand are said as in counting" {
  for number in 1..1000 { expect heard("{number}") == counted[number] }
}

type Group = Int where 0 <= it <= 999

test "any number to 999,999,999 is said in words, with or without commas" (drawn: [Group; 3]) {
  (millions, thousands, units) = (each(0, drawn[0]), each(0, drawn[1]), each(0, drawn[2]))
  number = 1_000_000 * millions + 1000 * thousands + units
  var words = ""
  if millions > 0 { words += "{counted[millions]} million " }
  if thousands > 0 { words += "{counted[thousands]} thousand " }
  words += if number == 0 { "zero" } else { counted[units] }
  expect heard("{number}") == words.trim()
  expect heard(number.with_commas()) == words.trim()
}

type Digit = zero | one | two | three | four | five | six | seven | eight | nine

test "digits are read singly after a zero or a point, and past nine of them" (drawn: List<Digit>) {
  digits = drawn.map(digit => "{Int(digit)}").join("")
  singly = drawn.map(digit => " {digit.name}").join("")
  expect heard("0{digits}") == "zero{singly}"
  expect heard("12.5{digits}") == "twelve point five{singly}"
  expect heard("1234567890{digits}") == "one two three four five six seven eight nine zero{singly}"
}

test "a comma is part of a number only where it groups it in threes" {
  expect write("999,999,999") == write("999999999")
  expect write("1,000, 200,") == "one thousand, two hundred,"
  expect write("1,00 1,0000") == "one,zero zero one,zero zero zero zero"
  expect write("1000,200") == "one thousand,two hundred"
  expect write("1,000,20,000") == "one thousand,twenty thousand"
  expect write("01,002") == "zero one zero zero two"
  expect write("0.1,200") == "zero point one,two hundred"
}

test "a full stop is a point only between two digits" {
  expect write("1,000.05") == "one thousand point zero five"
  expect write("1.20.30") == "one point two zero point three zero"
  expect write(".5 3. 4..5 1st.2") == ".five three. four..five first.two"
}

test "each word that can end a number has its ordinal, whichever ending is typed" {
  typed =
    "0 1 2 3 4 5 6 7 8 9 10 11 12 13 14 15 16 17 18 19 20 30 40 50 60 70 80 90 100 1000 1000000 "
  words = """
    zeroth first second third fourth fifth sixth seventh eighth ninth tenth eleventh twelfth
    thirteenth fourteenth fifteenth sixteenth seventeenth eighteenth nineteenth twentieth thirtieth
    fortieth fiftieth sixtieth seventieth eightieth ninetieth one hundredth one thousandth
    one millionth
    """
  ending = each("st", "nd", "rd", "th", "ST", "Nd", "rD", "ᵗʰ")
  expect write(typed.replace(" ", "{ending} ")).trim() == words.replace("\n", " ")
}

test "an ordinal's ending comes straight after it, and has no further letter" {
  expect write("1 st 1-st 1sts 5thé") == "one st one-st one sts five thé"
  expect write("21st's 1st2nd") == "twenty first's first second"
  expect write("1,001st 007th 2.5th") == "one thousand first zero zero seventh two point fifth"
}

test "a space goes in just where two words would run together" {
  expect write("B2B (2) -2- '2' 2's 90s") == "B two B (two) -two- 'two' two's ninety s"
  expect heard("5'10\" l'8 cafe\u{301}2\u{ad}go") == "five ten l eight cafe two go"
}

test "digits of any script or typeface are numbers" {
  expect write(each("٢٧", "२७", "２７", "𝟐𝟕")) == "twenty seven"
}

test "each title is said in any case or typeface, and its full stop isn't a pause" {
  (title, word) = each(("mr", "mister"), ("mrs", "missus"), ("ms", "miz"), ("dr", "doctor"))
  typed =
    title.char_list().map(c => each("{c}", "{c}".upper_ascii(), Typeface.bold.set("{c}"))).join("")
  expect heard("see {typed} Bell, '{typed}. Zen' ({typed}.Po)")
    == "see {word} bell, {word} zen {word} po"
  expect heard("{typed} . no {typed}.. no {typed}, no") == "{word}, no {word}, no {word}, no"
}

test "only a whole word is a title" {
  expect heard("Drs. HMS. drum rooms. Mr's M's Dr's d'Mr dr\u{ad}y e\u{301}ms")
    == "drs, hms, drum rooms, mrs ms drs dmr dry ems"
}

test "an invisible mark before a title isn't part of it" {
  expect write("❤\u{fe0f}Mr. Rossi") == "❤\u{fe0f}mister Rossi"
}

test "& is the only symbol that is said" {
  expect heard("R&D && #$%*+/<=>@^_|~§€©½ co") == "r and d and and co"
}

test "a rumor with nothing to write out stays just as it was typed" (drawn: Text) {
  // Every title has an m or a d in it.
  rumor = Text.from_chars(drawn.char_list().filter(c => {
    not unicode.is_digit(c) and c != '&' and alphabets.spell("{c}") is not "m" | "d"
  }))

  expect write(rumor) == rumor
  expect write("{rumor} Madam Drum didn’t") == "{rumor} Madam Drum didn’t"
}

// Otherwise the words would get another seed when they were typed themselves.
test "what has been written out stays as it is, however crowded it was" {
  bits: List<Text> = ["", "1", "000", ",", ".", "st", "Mr", "s", "&", "'", " ", "\u{301}"]
  pairs = bits.flat_map(first => bits.map(second => first + second))
  for start in pairs {
    for end in pairs {
      written = write(start + end)
      expect write(written) == written
    }
  }
}

// Each is typed as `typed`, and has to come out as if `words` had been.
table Piece | typed: Str      | words: Str {
  small     | "27"            | "twenty seven"
  no_and    | "105"           | "one hundred five"
  year      | "1984"          | "one thousand nine hundred eighty four"
  grouped   | "12,000,040"    | "twelve million forty"
  billion   | "1,000,000,000" | "one zero zero zero zero zero zero zero zero zero"
  spy       | "007"           | "zero zero seven"
  price     | "3.50"          | "three point five zero"
  pair      | "1,2"           | "one,two"
  birthday  | "21st"          | "twenty first"
  shouted   | "90TH"          | "ninetieth"
  truck     | "4x4"           | "four x four"
  weight    | "11Stone"       | "eleven Stone"
  mister    | "Mr. Rossi"     | "mister Rossi"
  missus    | "MRS"           | "missus"
  miz       | "ms.Zen"        | "miz Zen"
  doctor    | "Dr."           | "doctor"
  ampersand | "&"             | "and"
  crowded   | "Mr&Mrs.2nd&Co" | "mister and missus second and Co"
  name      | "Niccolò"       | "Niccolò"
  negative  | "didn’t"        | "didn’t"
}

table Between | typed: Str {
  space       | " "
  spaces      | " \t\n"
  hyphen      | "-"
  comma       | ", "
  stop        | " . "
  question    | "?"
  quotes      | "' '"
  symbols     | "%$½"
}

type Pieces = List<(Piece, Between)> where it.size <= 12

test "typing it short gives just what typing its words gives" (pieces: Pieces, seed: Int) {
  typed = pieces.map(((piece, between)) => piece.typed + between.typed).join("")
  words = pieces.map(((piece, between)) => piece.words + between.typed).join("")
  expect_same(typed, words, seed)
}
