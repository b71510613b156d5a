// The English words for numbers.
pub type Digit = Int where 0 <= it <= 9
type Group = Int where 0 <= it <= 999

// Up to 999,999,999.
const max_digits = 9

const under_twenty: [Str; 20] = [
  "zero", "one", "two", "three", "four", "five", "six", "seven", "eight", "nine", "ten", "eleven",
  "twelve", "thirteen", "fourteen", "fifteen", "sixteen", "seventeen", "eighteen", "nineteen",
]

const from_twenty: [Str; 8] = [
  "twenty", "thirty", "forty", "fifty", "sixty", "seventy", "eighty", "ninety",
]

pub fn singly(digits: [Digit]) -> Text { digits.map(digit => under_twenty[digit]).join(" ") }

// A number that starts with a zero, or is too large, is read digit by digit.
pub fn cardinal(digits: [Digit]) -> Text {
  if digits is [0, ..] or digits.size > max_digits { return singly(digits) }

  var words = List<Str>(), group: Group = 0
  for at, digit in digits {
    group = group % 100 * 10 + digit  // The last three digits so far.
    places_left = digits.size - 1 - at
    if places_left % 3 != 0 or group == 0 { continue }
    words.append(under_a_thousand(group))
    if places_left == 6 { words.push("million") }
    if places_left == 3 { words.push("thousand") }
  }

  words.join(" ")
}

fn under_a_thousand(group: Group) -> List<Str> {
  var words = List<Str>(), rest = group % 100
  if group >= 100 { words.extend([under_twenty[group / 100], "hundred"]) }
  if rest >= 20 {
    words.push(from_twenty[rest / 10 - 2])
    rest %= 10
  }

  if rest > 0 { words.push(under_twenty[rest]) }
  words
}

// Turns "twenty one" into "twenty first".
pub fn ordinal(words: Str) -> Text {
  (before, some(last)) = words.cut_last(' ') else return ordinal_word(words)
  "{before} {ordinal_word(last)}"
}

fn ordinal_word(word: Str) -> Text {
  match word {
    "one" => "first"
    "two" => "second"
    "three" => "third"
    "five" => "fifth"
    "eight" => "eighth"
    "nine" => "ninth"
    "twelve" => "twelfth"
    else => if word.strip_suffix("y") is some(stem) { "{stem}ieth" } else { "{word}th" }
  }
}
