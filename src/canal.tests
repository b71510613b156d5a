import ./cast
import ./ears
import ./helpers { story_of }
import ./score
import ./stories { Story }
import ./syllables { Vowel }
import ./voice { Gesture }

// Returns what each ear hears of a call that lasts from 0.4 s to 1.2 s, across two block edges.
fn hear_call(side: Side?) -> (List<F64>, List<F64>) {
  call = Gesture { ms: 800, mouth: Vowel.ah.mouth, pitch: 55.0, loudness: 0.1, slide: 4.0 }
  cue = Cue { at_ms: 400, place: Place { side, echo: 1.0 }, source: :voice(cast.passerby, [call]) }
  var frames = List<Stereo>()
  play([cue], 3210, 1, block => frames.extend(block))
  expect frames.size == 3210 * 24
  (frames.map(frame => frame.left), frames.map(frame => frame.right))
}

fn level(clip: [F64], from_ms: Int, to_ms: Int) -> F64 {
  ears.level(ears.between(clip, from_ms, to_ms))
}

test "each bank is in its own ear" {
  side = each(Side.all)
  (left, right) = hear_call(side)
  (near, far) = if side is :left { (left, right) } else { (right, left) }
  expect level(near, 400, 1200) > 4.0 * level(far, 400, 1200)
}

test "a cue sounds from its time to its end, and its echo dies away" {
  (left, _) = hear_call(:left)
  expect level(left, 0, 400) < 0.01
  expect every ms in 9..24 { level(left, ms * 50, ms * 50 + 50) > 0.05 }
  expect 0.01 < level(left, 1280, 1380) < 0.05
  expect level(left, 2700, 3200) < 0.01
}

// Some of a story's cues played by themselves, and all the others, which might drown them.
data Split { chosen: List<Stereo>, rest: List<Stereo> }

fn split(story: Story, is_chosen: fn(Cue) -> Bool) -> Split {
  cues = score.cues(story)
  Split {
    chosen: perform(story, cues.filter(cue => is_chosen(cue))),
    rest: perform(story, cues.filter(cue => not is_chosen(cue))),
  }
}

fn perform(story: Story, cues: [Cue]) -> List<Stereo> {
  var frames = List<Stereo>()
  play(cues, score.length_ms(story), story.seed, block => frames.extend(block))
  frames
}

fn level_in(frames: [Stereo], ear: Side, from_ms: Int, to_ms: Int) -> F64 {
  heard = frames[from_ms * 24..to_ms * 24]
  ears.level(heard.map(frame => if ear is :left { frame.left } else { frame.right }))
}

// The chosen sound is no fainter than the baker, and stands above everything else in that ear.
fn Split.expect_heard(self, ear: Side, from_ms: Int, to_ms: Int) {
  expect level_in(@chosen, ear, from_ms, to_ms) > 0.03
  expect level_in(@chosen, ear, from_ms, to_ms) > 1.5 * level_in(@rest, ear, from_ms, to_ms)
}

fn each_story() -> Story {
  (rumor, seed) = each(("the baker bought a new hat", 0), ("hat", 1))
  story_of(rumor, seed)
}

test "each shutter is heard over the race" {
  story = each_story()
  bangs = split(story, cue => cue.source is :shutter(_))
  for turn in story.turns() {
    bangs.expect_heard(turn.side, turn.retelling.opens_ms, turn.retelling.opens_ms + 50)
  }
}

// It's about as loud as the water.
test "the baker's shutter knocks softly" {
  story = each_story()
  bangs = split(story, cue => cue.source is :shutter(_))
  opens_ms = story.baker_ms() - 600
  expect 0.003 < level_in(bangs.chosen, each(Side.all), opens_ms, opens_ms + 50) < 0.01
}

test "each gasp is heard over the race" {
  story = each_story()
  turns = story.turns()
  gasps = split(
    story,
    cue => cue.source is :voice(..) and turns.any(turn => {
      cue.place.side == turn.side
        and turn.retelling.opens_ms < cue.at_ms < turn.retelling.starts_ms()
    }),
  )

  for turn in turns {
    gasps.expect_heard(turn.side, turn.retelling.starts_ms() - 220, turn.retelling.starts_ms() - 80)
  }
}

test "the cackle is heard over the loser, from start to finish" {
  story = each_story()
  (side, won_ms) = (story.race.winner, story.race.won_ms())
  cackle = split(story, cue => {
    cue.source is :voice(..) and cue.place.side == side and cue.at_ms >= won_ms
  })

  for ms in won_ms..won_ms + 2500 by 500 { cackle.expect_heard(side, ms, ms + 500) }
}
