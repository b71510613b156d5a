import ./reading
import ./stories

// The words that are heard, with a comma for each pause inside the rumor.
fn heard(rumor: Str) -> Text {
  syllables = reading.read(rumor).map(syllable => {
    gap = if syllable.ends_clause() { ", " } else if syllable.ends_word() { " " } else { "" }
    syllable.spelling.text() + gap
  })

  syllables.join("").trim_suffix(", ")
}

// The sound and the libretto are made from the story alone.
fn expect_same(typed: Str, words: Str, seed: Int = 0) {
  expect heard(typed) == heard(words)
  expect stories.plan(typed, seed) == stories.plan(words, seed)
}

// Counts aloud to 999. The word at 0 is empty.
fn count_aloud() -> List<Text> {
  ones = "one two three four five six seven eight nine".words().map(word => copy word)
  teens = "ten eleven twelve thirteen fourteen fifteen sixteen seventeen eighteen nineteen"
  var to_99: List<Text> = [""]
  to_99 += ones + teens.words().map(word => copy word)
  for ten in "twenty thirty forty fifty sixty seventy eighty ninety".words() {
    to_99.push(ten)
    to_99 += ones.map(one => "{ten} {one}")
  }

  to_99 + ones.flat_map(one => to_99.map(rest => copy "{one} hundred {rest}".trim()))
}

const counted = count_aloud()

test "the numbers under a thousand are said as in counting" {
  for number in 1..1000 { expect heard("{number}") == counted[number] }
}

type Group = Int where 0 <= it <= 999

test "any number to 999,999,999 is said in words, with or without commas" (drawn: [Group; 3]) {
  (millions, thousands, units) = (each(0, drawn[0]), each(0, drawn[1]), each(0, drawn[2]))
  number = 1_000_000 * millions + 1000 * thousands + units
  var words = ""
  if millions > 0 { words += "{counted[millions]} million " }
  if thousands > 0 { words += "{counted[thousands]} thousand " }
  words += if number == 0 { "zero" } else { counted[units] }
  expect heard("{number}") == words.trim()
  expect heard(number.with_commas()) == words.trim()
}

type Digit = zero | one | two | three | four | five | six | seven | eight | nine

test "digits are read singly after a zero or a point, and past nine of them" (drawn: List<Digit>) {
  digits = drawn.map(digit => "{Int(digit)}").join("")
  singly = drawn.map(digit => " {digit.name}").join("")
  expect heard("0{digits}") == "zero{singly}"
  expect heard("12.5{digits}") == "twelve point five{singly}"
  expect heard("1234567890{digits}") == "one two three four five six seven eight nine zero{singly}"
}

// Each is typed as `typed`, and has to come out as if `words` had been.
table Piece | typed: Str      | words: Str {
  small     | "27"            | "twenty seven"
  no_and    | "105"           | "one hundred five"
  year      | "1984"          | "one thousand nine hundred eighty four"
  grouped   | "12,000,040"    | "twelve million forty"
  billion   | "1,000,000,000" | "one zero zero zero zero zero zero zero zero zero"
  spy       | "007"           | "zero zero seven"
  price     | "3.50"          | "three point five zero"
  pair      | "1,2"           | "one,two"
  birthday  | "21st"          | "twenty first"
  shouted   | "90TH"          | "ninetieth"
  truck     | "4x4"           | "four x four"
  weight    | "11Stone"       | "eleven Stone"
  name      | "Niccolò"       | "Niccolò"
  negative  | "didn’t"        | "didn’t"
}

table Between | typed: Str {
  space       | " "
  spaces      | " \t\n"
  hyphen      | "-"
  comma       | ", "
  stop        | " . "
  question    | "?"
  quotes      | "' '"
  symbols     | "%$½"
}

type Pieces = List<(Piece, Between)> where it.size <= 12

test "typing it short gives just what typing its words gives" (pieces: Pieces, seed: Int) {
  typed = pieces.map(((piece, between)) => piece.typed + between.typed).join("")
  words = pieces.map(((piece, between)) => piece.words + between.typed).join("")
  expect_same(typed, words, seed)
}
