import ./helpers { saying, story_of }
import ./rumors { Rumor, each_rumor }

test "no throat is heard twice" (rumor: Rumor, seed: u32) {
  throats = story_of(each_rumor(rumor), seed).turns().map(turn => turn.neighbor.throat)
    + [cast.passerby, cast.baker]
  expect Set.of(throats.map(throat => (throat.timbre, throat.register))).size == throats.size
}

test "voices that overlap differ in bank, register and timbre" (
  rumor: Rumor,
  seed: u32,
  houses: Houses,
) {
  turns = story_of(each_rumor(rumor), seed, houses: each(none, some(houses))).turns()
  for at, earlier in turns {
    for later in turns[at + 1..] {
      if later.retelling.opens_ms >= earlier.retelling.ends_ms { continue }
      expect earlier.side != later.side
      expect earlier.neighbor.throat.register != later.neighbor.throat.register
      expect earlier.neighbor.throat.timbre != later.neighbor.throat.timbre
    }
  }
}

test "a bank keeps to one register" (rumor: Rumor, seed: u32) {
  turns = story_of(each_rumor(rumor), seed).turns()
  expect Set.of(turns.map(turn => (turn.side, turn.neighbor.throat.register))).size == 2
}

test "any text with a word in it makes a story" (rumor: Text, seed: Int) {
  story = story_of("{rumor} hat", seed)
  expect story.race.houses >= 5
}

test "even the longest phrase passes five houses" (rumor: Rumor, seed: Int) {
  expect story_of(each_rumor(rumor), seed).race.houses >= 5
}

test "a loser who is a house behind doesn't dawdle past the end of the race" {
  story = story_of("hat", 2476)
  expect story.turns().all(turn => turn.retelling.opens_ms <= story.race.won_ms())
}

const hat = "the baker bought a new hat"

test "asking for houses changes only the race, and gets them unless time runs out" (
  drawn: Rumor,
  seed: Int,
  asked: Houses,
) {
  (rumor, given) = (each_rumor(drawn), saying(each("", "ba-KER hat=HA-ta-ta-TAT")))
  usual = story_of(rumor, seed, given)
  story = story_of(rumor, seed, given, asked)
  expect story == Story { ..usual, race: story.race }
  expect min(asked, usual.race.houses) <= story.race.houses <= asked
  expect story.race.over_ms() <= 60_000
  expect story_of(rumor, seed, given, usual.race.houses) == usual
  expect story_of(rumor, seed, given, story.race.houses) == story
}

test "a rumor that got eight houses by bad luck can be given nine" {
  unlucky = List.filled_by(500, seed => seed).filter(seed => story_of(hat, seed).race.houses == 8)

  expect unlucky.size > 0
  expect unlucky.all(seed => story_of(hat, seed, houses: 9).race.houses == 9)
}

test "a rumor that is too wordy for nine houses gets as many as fit in the minute" {
  rumor = "no! ".repeat(100)
  expect story_of(rumor, 0).race.houses == 5
  expect story_of(rumor, 0, houses: each(6..=9)).race.houses == 6
}
