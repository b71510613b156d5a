import ./reading { read }

test "the vowels of the spec's sentence" {
  expect read("the baker bought a new hat").map(syllable => syllable.vowel)
    == [:uh, :eh, :er, :aw, :uh, :oo, :a]
}
