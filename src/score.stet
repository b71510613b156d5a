// Turns a story into cues: what sounds, when and where.
import random { Rng }
import ./banks { Side }
import ./cast
import ./delivery
import ./props
import ./reactions
import ./sound { blend }
import ./stories { Story, Turn }
import ./tellings
import ./throats { Throat }
import ./voice { Gesture }

pub type Source = voice(Throat, List<Gesture>) | shutter(loudness: F64) | lap(loudness: F64)

// Where a sound comes from. With no side, it's in the middle. `echo` is how much of it reaches the
// walls.
pub data Place { side: Side?, echo: F64 }

pub data Cue { at_ms: Int, place: Place, source: Source }

const baker_loudness = 0.03
const held_breath_ms = 80  // Between a gasp and the first syllable.
const closing_ms = 1800

// The baker's speech is voiced in pieces, so that a long one needn't be in memory all at once.
const syllables_per_piece = 40

pub fn length_ms(story: Story) -> Int {
  story.baker_ms() + delivery.plain_length_ms(story.sentence) + closing_ms
}

// Returns them in the order that they start.
pub fn cues(story: Story) -> List<Cue> uses nothing {
  var rng = random.stream(story.seed, 1), all: List<Cue> = [mutter(story)]
  for turn in story.turns() { all.append(at_window(story, turn, edit rng)) }
  all.push(cackle(story, edit rng))
  all.append(baker(story))
  all.append(water(length_ms(story), edit rng))
  all.sorted_by(cue => cue.at_ms)
}

fn mutter(story: Story) -> Cue {
  source = story.race.left.source
  Cue {
    at_ms: source.starts_ms(),
    place: Place { side: none, echo: 0.5 },
    source: :voice(cast.passerby, delivery.say(story.phrase, source.telling, cast.passerby, 0.085)),
  }
}

// We listen from the bridge, so the voices get louder and clearer as they come.
fn at_window(story: Story, turn: Turn, edit rng: Rng) -> List<Cue> {
  nearness = F64(turn.house + 1) / F64(story.race.houses)
  place = Place { side: turn.side, echo: blend(1.0, 0.7, nearness) }
  loudness = blend(0.085, 0.125, nearness)
  throat = turn.neighbor.throat
  speech = delivery.say(story.phrase, turn.retelling.telling, throat, loudness)
  gasp = reactions.gasp(throat, nearness, loudness, edit rng)
  starts_ms = turn.retelling.starts_ms()
  [
    Cue { at_ms: turn.retelling.opens_ms, place, source: :shutter(4.0 * loudness) },
    Cue {
      at_ms: starts_ms - held_breath_ms - reactions.gasp_ms,
      place,
      source: :voice(throat, gasp),
    },
    Cue { at_ms: starts_ms, place, source: :voice(throat, speech) },
  ]
}

fn cackle(story: Story, edit rng: Rng) -> Cue {
  race = story.race
  throat = story.winner().throat
  Cue {
    at_ms: race.won_ms(),
    place: Place { side: race.winner, echo: 0.8 },
    source: :voice(throat, reactions.cackle(throat, 0.2, edit rng)),
  }
}

fn baker(story: Story) -> List<Cue> {
  place = Place { side: none, echo: 0.15 }
  var at_ms = story.baker_ms()
  var pieces: List<Cue> = [
    Cue { at_ms: at_ms - 600, place, source: :shutter(1.5 * baker_loudness) },
  ]
  for piece in story.sentence.chunks(syllables_per_piece) {
    truth = tellings.truth(piece.size)
    speech = delivery.say(piece, truth, cast.baker, baker_loudness)
    pieces.push(Cue { at_ms, place, source: :voice(cast.baker, speech) })

    at_ms += delivery.length_ms(piece, truth, piece.size)
  }

  pieces
}

// Waves overlap on one side and then the other, and the last has died by the end.
fn water(length_ms: Int, edit rng: Rng) -> List<Cue> {
  var laps = List<Cue>(), at_ms = 0, side = Side.left
  while at_ms + props.lap_ms <= length_ms {
    laps.push(Cue {
      at_ms,
      place: Place { side, echo: 1.0 },
      source: :lap(blend(0.012, 0.03, rng.float())),
    })

    at_ms += rng.between(200, 650)
    side = side.other()
  }

  laps
}
