import ./rumors { Rumor, each_rumor }

fn story_of(rumor: Rumor, seed: Int) -> Story {
  plan(each_rumor(rumor), seed) else panic("no story")
}

test "no throat is heard twice" (rumor: Rumor, seed: u32) {
  throats =
    story_of(rumor, seed).turns().map(turn => turn.neighbor.throat) + [cast.passerby, cast.baker]
  expect Set.of(throats.map(throat => (throat.timbre, throat.register))).size == throats.size
}

test "voices that overlap differ in bank, register and timbre" (rumor: Rumor, seed: u32) {
  turns = story_of(rumor, seed).turns()
  for at, earlier in turns {
    for later in turns[at + 1..] {
      if later.retelling.opens_ms >= earlier.retelling.ends_ms { continue }
      expect earlier.side != later.side
      expect earlier.neighbor.throat.register != later.neighbor.throat.register
      expect earlier.neighbor.throat.timbre != later.neighbor.throat.timbre
    }
  }
}

test "a bank keeps to one register" (rumor: Rumor, seed: u32) {
  turns = story_of(rumor, seed).turns()
  expect Set.of(turns.map(turn => (turn.side, turn.neighbor.throat.register))).size == 2
}

test "any text with a word in it makes a story" (rumor: Text, seed: Int) {
  story = plan("{rumor} hat", seed) else panic("no story")
  expect story.race.houses >= 5
}

test "even the longest phrase passes five houses" (rumor: Rumor, seed: Int) {
  expect story_of(rumor, seed).race.houses >= 5
}

test "a loser who is a house behind doesn't dawdle past the end of the race" {
  story = plan("hat", 2476) else panic("no story")
  expect story.turns().all(turn => turn.retelling.opens_ms <= story.race.won_ms())
}
