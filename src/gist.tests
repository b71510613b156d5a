import random
import ./races
import ./reading
import ./rumors { Rumor }

test "an ordinary sentence is passed on whole" {
  sentence = reading.read("did you hear that the gondolier's mother was seen in the market today?")
  expect of(sentence) == sentence
}

test "a long story is cut at its punctuation" {
  dull = "and it is as it was in the end and it was as it is in the end"
  juicy = "the tall dark doge stole all the warm jam tarts last March"
  expect of(reading.read("{dull}, {juicy}, {dull}")) == reading.read(juicy)
}

test "any long sentence is raced past several houses" (seed: u32) {
  var rng = random.new(seed)
  gist = of(reading.read(each("no! ", "la", "a ", "tall dark ").repeat(100)))
  expect gist.size >= 5 and gist[gist.size - 1].ends_clause()
  expect races.run(gist, edit rng).houses >= 5
}

test "the butcher's story is cut after the basket, and not inside it" {
  raced = "the butcher and the candle maker were walking over the wooden bridge on Sunday morning"
    + " with a basket"
  rest =
    "of yellow peppers and a barrel of salted herring for the pretty daughter of the harbor master"
  expect of(reading.read("{raced} {rest}")) == reading.read(raced)
}

// How many of a stretch's two ends are inside a word.
fn broken_ends(sentence: [Syllable], from: Int, to: Int) -> Int {
  [from, to].count(cut => cut > 0 and sentence[cut - 1].ending is :nothing)
}

test "no stretch that could be raced breaks fewer words than the one that is" (rumor: Rumor) {
  // With no pauses, only the ends of words are clean. A long word may leave no clean stretch at
  // all.
  unpunctuated = rumor.words.map(((word, _)) => "{word.typed} ").join("")
  long_word = "la".repeat(5 * rumor.times)
  sentence = reading.read(
    each(
      rumor.typed(),
      unpunctuated.repeat(8),
      "{long_word} {unpunctuated}{long_word}",
      "{long_word}! {long_word} {unpunctuated}",
    )
  )
  if plain_length_ms(sentence) <= 5000 { return }

  gist = of(sentence)
  var fewest = 2, raced = List<Int>()
  for from in 0..sentence.size {
    for to in from + 1..=sentence.size {
      stretch = sentence[from..to]
      ms = plain_length_ms(stretch)
      if ms > 5000 { break }
      if ms < 2500 { continue }
      broken = broken_ends(sentence, from, to)
      fewest = min(fewest, broken)
      if stretch.size == gist.size
          and stretch[..gist.size - 1] == gist[..gist.size - 1]
          and stretch.last()?.spelling == gist.last()?.spelling {
        raced.push(broken)
      }
    }
  }

  expect raced.min() == fewest
}
