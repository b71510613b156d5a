import random
import ./races
import ./reading

test "an ordinary sentence is passed on whole" {
  sentence = reading.read("did you hear that the gondolier's mother was seen in the market today?")
  expect of(sentence) == sentence
}

test "a long story is cut at its punctuation" {
  dull = "and it is as it was in the end and it was as it is in the end"
  juicy = "the tall dark doge stole all the warm jam tarts last March"
  expect of(reading.read("{dull}, {juicy}, {dull}")) == reading.read(juicy)
}

test "any long sentence is raced past several houses" (seed: u32) {
  var rng = random.new(seed)
  gist = of(reading.read(each("no! ", "la", "a ", "tall dark ").repeat(100)))
  expect gist.size >= 5 and gist[gist.size - 1].ends_clause()
  expect races.run(gist, edit rng).houses >= 5
}
