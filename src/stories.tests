import ./rumors { Rumor, each_rumor }

fn story_of(rumor: Rumor, seed: Int, houses: Houses? = none) -> Story {
  plan(each_rumor(rumor), seed, houses: houses) else panic("no story")
}

test "no throat is heard twice" (rumor: Rumor, seed: u32) {
  throats =
    story_of(rumor, seed).turns().map(turn => turn.neighbor.throat) + [cast.passerby, cast.baker]
  expect Set.of(throats.map(throat => (throat.timbre, throat.register))).size == throats.size
}

test "voices that overlap differ in bank, register and timbre" (
  rumor: Rumor,
  seed: u32,
  houses: Houses,
) {
  turns = story_of(rumor, seed, each(none, some(houses))).turns()
  for at, earlier in turns {
    for later in turns[at + 1..] {
      if later.retelling.opens_ms >= earlier.retelling.ends_ms { continue }
      expect earlier.side != later.side
      expect earlier.neighbor.throat.register != later.neighbor.throat.register
      expect earlier.neighbor.throat.timbre != later.neighbor.throat.timbre
    }
  }
}

test "a bank keeps to one register" (rumor: Rumor, seed: u32) {
  turns = story_of(rumor, seed).turns()
  expect Set.of(turns.map(turn => (turn.side, turn.neighbor.throat.register))).size == 2
}

test "any text with a word in it makes a story" (rumor: Text, seed: Int) {
  story = plan("{rumor} hat", seed) else panic("no story")
  expect story.race.houses >= 5
}

test "even the longest phrase passes five houses" (rumor: Rumor, seed: Int) {
  expect story_of(rumor, seed).race.houses >= 5
}

test "a loser who is a house behind doesn't dawdle past the end of the race" {
  story = plan("hat", 2476) else panic("no story")
  expect story.turns().all(turn => turn.retelling.opens_ms <= story.race.won_ms())
}

const hat = "the baker bought a new hat"

fn story_past(houses: Houses?, rumor: Str, seed: Int, say: Str = "") -> Story {
  given = Corrections { said: corrections.parse_said(say) }
  plan(rumor, seed, given, houses) else panic("no story")
}

test "asking for houses changes only the race, and gets them unless time runs out" (
  drawn: Rumor,
  seed: Int,
  asked: Houses,
) {
  (rumor, say) = (each_rumor(drawn), each("", "ba-KER hat=HA-ta-ta-TAT"))
  usual = story_past(none, rumor, seed, say)
  story = story_past(asked, rumor, seed, say)
  expect story == Story { ..usual, race: story.race }
  expect min(asked, usual.race.houses) <= story.race.houses <= asked
  expect story.race.over_ms() <= 60_000
  expect story_past(usual.race.houses, rumor, seed, say) == usual
  expect story_past(story.race.houses, rumor, seed, say) == story
}

test "a rumor that got eight houses by bad luck can be given nine" {
  unlucky = List
    .filled_by(500, seed => seed)
    .filter(seed => { story_past(none, hat, seed).race.houses == 8 })

  expect unlucky.size > 0
  expect unlucky.all(seed => story_past(9, hat, seed).race.houses == 9)
}

test "a rumor that is too wordy for nine houses gets as many as fit in the minute" {
  rumor = "no! ".repeat(100)
  expect story_past(none, rumor, 0).race.houses == 5
  expect story_past(each(6..=9), rumor, 0).race.houses == 6
}
