import ./helpers { scansion, stresses }
import ./reading { read }
import ./rumors { Letter }

test "the spec's sentence" {
  expect scansion("the baker bought a new hat") == "the BA-ker BOUGHT a NEW HAT."
}

test "a word's syllables spell the word" (first: Letter, rest: List<Letter>) {
  word = first.name + rest.map(letter => letter.name).join("")
  expect read(word).map(syllable => syllable.spelling.text()).join("") == word
}

test "hundred, ninety, million and forty have two beats, stressed on the first" {
  expect ["hundred", "ninety", "million", "forty"].map(word => stresses(word)).join(" ")
    == "Xx Xx Xx Xx"
}

// Every word that a number can turn into, by its beats. A teen may be stressed at either end, and
// here it's stressed as in counting.
const number_words: List<(Text, Text)> = [
  ("X", "one two three four five six eight nine ten twelve point"),
  ("X", "first third fourth fifth sixth eighth ninth tenth twelfth"),
  ("Xx", "zero seven thirteen fourteen fifteen sixteen eighteen nineteen"),
  ("Xx", "zeroth second seventh thirteenth fourteenth fifteenth sixteenth eighteenth nineteenth"),
  ("Xx", "twenty thirty forty fifty sixty eighty ninety"),
  ("Xx", "hundred thousand million hundredth thousandth millionth"),
  ("xXx", "eleven eleventh"),
  ("Xxx", "seventeen seventeenth seventy"),
  ("Xxx", "twentieth thirtieth fortieth fiftieth sixtieth eightieth ninetieth"),
  ("Xxxx", "seventieth"),
]

test "every number word has its true beats and stress, and keeps its letters and its ending" {
  for (expected, words) in number_words {
    for word in words.words() {
      expect (word, stresses(word)) == (word, expected)
      expect read(word.upper_ascii()) == read(word)
      expect scansion("{word}? {word} hat").lower_ascii().replace("-", "") == "{word}?{word} hat."
    }
  }
}
