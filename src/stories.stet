// Everything that is decided about a rumor before any sound is made.
import fnv
import random { Rng }
import ./banks { Retelling, Side }
import ./cast { Cast, Neighbor }
import ./corrections { Corrections }
import ./gist
import ./longhand
import ./races { Houses, Race }
import ./reading
import ./syllables { Syllable }

// The hush between the end of the race and the baker, which lets the echoes die.
const hush_ms = 1900

// The neighbors race `phrase`, and the baker says `sentence`. `seed` is for the sound's own noise.
pub data Story {
  sentence: List<Syllable>,
  phrase: List<Syllable>,
  cast: Cast,
  race: Race,
  seed: u64,
}

// One neighbor's moment at the window.
pub data Turn { side: Side, house: Size, neighbor: Neighbor, retelling: Retelling }

// Returns none if the rumor has no words.
pub fn plan(
  rumor: Str,
  seed: Int,
  given: Corrections = Corrections {},
  houses: Houses? = none,
) -> Story? uses nothing {
  claim (result is none) == reading.read(rumor, given).is_empty()
  claim if result is some(story) { story.sentence == reading.read(rumor, given) }
  claim if result is some(story) { story.phrase == gist.of(story.sentence) }

  usual = try plan_usual(rumor, seed, given)
  asked = houses else return usual
  race = races.resize(usual.race, asked, usual.phrase, rng_for(rumor, seed))
  Story { ..usual, race }
}

// The story on the canal that a rumor gets if no length is asked for.
fn plan_usual(rumor: Str, seed: Int, given: Corrections) -> Story? {
  uncorrected = try plan_uncorrected(rumor, seed)
  if given.is_empty() { return uncorrected }

  // The cast is drawn with whatever numbers the race leaves, so another race would change it. It
  // has to come from the uncorrected story.
  sentence = reading.read(rumor, given)
  phrase = gist.of(sentence)
  var rng = rng_for(rumor, seed)
  Story { ..uncorrected, sentence, phrase, race: races.run(phrase, edit rng) }
}

fn plan_uncorrected(rumor: Str, seed: Int) -> Story? {
  sentence = reading.read(rumor)
  if sentence.is_empty() { return none }

  var rng = rng_for(rumor, seed)
  phrase = gist.of(sentence)
  race = races.run(phrase, edit rng)
  Story { sentence, phrase, cast: cast.draw(edit rng), race, seed: rng.next() }
}

// The rumor is part of the seed, so that each gets a cast of its own. It goes in as longhand, so
// that "27" gets the same one as "twenty seven".
fn rng_for(rumor: Str, seed: Int) -> Rng {
  random.new(fnv.hash_64("{seed} {longhand.write(rumor)}"))
}

// Nothing of how a rumor was typed reaches the story, except through its longhand.
pub proof fn same_longhand_same_story(typed: Str, words: Str, seed: Int, given: Corrections) {
  require longhand.write(typed) == longhand.write(words)

  claim plan(typed, seed, given) == plan(words, seed, given)

  reading.same_longhand_same_syllables(typed, words, given)
  reading.same_longhand_same_syllables(typed, words, Corrections {})
}

pub proof fn corrections_keep_the_cast(rumor: Str, seed: Int, given: Corrections) {
  claim plan(rumor, seed, given)?.cast == plan(rumor, seed)?.cast
}

// Nothing of how corrections were given reaches the story, except through the syllables. Either
// may be empty.
pub proof fn same_syllables_same_story(
  rumor: Str,
  seed: Int,
  one: Corrections,
  other: Corrections,
) {
  require reading.read(rumor, one) == reading.read(rumor, other)

  claim plan(rumor, seed, one) == plan(rumor, seed, other)
}

// Both banks' turns, in the order that they start.
pub fn Story.turns(self) -> List<Turn> {
  var turns = List<Turn>()
  for side in Side.all {
    for house, retelling in @race.bank(side).retellings {
      turns.push(Turn { side, house, neighbor: @cast.at(side, house), retelling })
    }
  }

  turns.sorted_by(turn => turn.retelling.opens_ms)
}

// The neighbor who gets the rumor to the bridge.
pub fn Story.winner(self) -> read Neighbor { @cast.at(@race.winner, @race.houses - 1) }

pub fn Story.baker_ms(self) -> Int { @race.over_ms() + hush_ms }
