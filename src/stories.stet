// Everything that is decided about a rumor before any sound is made.
import fnv
import random { Rng }
import ./banks { Retelling, Side }
import ./cast { Cast, Neighbor }
import ./corrections { Corrections }
import ./gist
import ./longhand
import ./races { Houses, Race }
import ./reading
import ./syllables { Syllable }

// The hush between the end of the race and the baker, which lets the echoes die.
const hush_ms = 1900

// The neighbors race `phrase`, and the baker says `sentence`. `seed` is for the sound's own noise.
pub data Story {
  sentence: List<Syllable>,
  phrase: List<Syllable>,
  cast: Cast,
  race: Race,
  seed: u64,
}

// One neighbor's moment at the window.
pub data Turn { side: Side, house: Size, neighbor: Neighbor, retelling: Retelling }

// One reading of a rumor, raced along the canal that it gets anyway.
type Heat { sentence: List<Syllable>, phrase: List<Syllable>, race: Race, draws_left: Rng }

// Returns none if the rumor has no words.
pub fn plan(
  rumor: Str,
  seed: Int,
  given: Corrections = Corrections {},
  houses: Houses? = none,
) -> Story? uses nothing {
  claim (result is none) == reading.read(rumor, given).is_empty()
  claim if result is some(story) { story.sentence == reading.read(rumor, given) }
  claim if result is some(story) { story.phrase == gist.of(story.sentence) }
  claim if result is some(story) { races.is_whole(story.race, story.phrase) }
  claim if result is some(story) and houses is some(most) { story.race.houses <= most }

  guessed = reading.read(rumor)
  if guessed.is_empty() { return none }

  // Every race starts from these same draws.
  draws = rng_for(rumor, seed)
  uncorrected = run_heat(guessed, draws)

  // The cast and then the sound's seed take the draws that the uncorrected heat leaves. They're
  // drawn before `given` or `houses` is looked at, so neither can change them.
  var rest = copy uncorrected.draws_left
  neighbors = cast.draw(edit rest)
  sound_seed = rest.next()

  heat = if given.is_empty() { uncorrected } else { run_heat(reading.read(rumor, given), draws) }
  race = if houses is some(asked) {
    races.resize(heat.race, asked, heat.phrase, draws)
  } else {
    heat.race
  }

  Story { sentence: heat.sentence, phrase: heat.phrase, cast: neighbors, race, seed: sound_seed }
}

fn run_heat(take sentence: List<Syllable>, draws: Rng) -> Heat {
  proved require sentence.size > 0

  var rng = copy draws
  phrase = gist.of(sentence)
  race = races.run(phrase, edit rng)
  Heat { sentence, phrase, race, draws_left: rng }
}

// The rumor is part of the seed, so that each gets a cast of its own. It goes in as longhand, so
// that "27" gets the same one as "twenty seven".
fn rng_for(rumor: Str, seed: Int) -> Rng {
  random.new(fnv.hash_64("{seed} {longhand.write(rumor)}"))
}

// Nothing of how a rumor was typed reaches the story, except through its longhand.
pub proof fn same_longhand_same_story(
  typed: Str,
  words: Str,
  seed: Int,
  given: Corrections,
  houses: Houses?,
) {
  require longhand.write(typed) == longhand.write(words)

  claim plan(typed, seed, given, houses) == plan(words, seed, given, houses)

  reading.same_longhand_same_syllables(typed, words, given)
  reading.same_longhand_same_syllables(typed, words, Corrections {})
}

pub proof fn options_keep_the_cast(rumor: Str, seed: Int, given: Corrections, houses: Houses?) {
  claim plan(rumor, seed, given, houses)?.cast == plan(rumor, seed)?.cast
}

pub proof fn usual_houses_change_nothing(
  rumor: Str,
  seed: Int,
  given: Corrections,
  houses: Houses,
) {
  require plan(rumor, seed, given) is some(usual) and usual.race.houses == houses

  claim plan(rumor, seed, given, houses) == plan(rumor, seed, given)
}

// Nothing of how corrections were given reaches the story, except through the syllables. Either
// may be empty.
pub proof fn same_syllables_same_story(
  rumor: Str,
  seed: Int,
  one: Corrections,
  other: Corrections,
  houses: Houses?,
) {
  require reading.read(rumor, one) == reading.read(rumor, other)

  claim plan(rumor, seed, one, houses) == plan(rumor, seed, other, houses)
}

// Both banks' turns, in the order that they start.
pub fn Story.turns(self) -> List<Turn> {
  var turns = List<Turn>()
  for side in Side.all {
    for house, retelling in @race.bank(side).retellings {
      turns.push(Turn { side, house, neighbor: @cast.at(side, house), retelling })
    }
  }

  turns.sorted_by(turn => turn.retelling.opens_ms)
}

// The neighbor who gets the rumor to the bridge.
pub fn Story.winner(self) -> read Neighbor { @cast.at(@race.winner, @race.houses - 1) }

pub fn Story.baker_ms(self) -> Int { @race.over_ms() + hush_ms }
