import ./rumors { Rumor, each_rumor }
import ./stories
import ./syllables { Vowel }

fn story_of(rumor: Str, seed: Int) -> Story { stories.plan(rumor, seed) else panic("no story") }

fn gestures(cue: Cue) -> List<Gesture> {
  :voice(_, gestures) = cue.source else return []
  gestures
}

fn Cue.ends_ms(self) -> Int { @at_ms + gestures(self).sum(gesture => gesture.ms) }

fn Cue.is_by(self, throat: Throat) -> Bool { @source is :voice(speaker, _) and speaker == throat }

test "the baker speaks last, alone and small, in the first mutter's rhythm and tune" (seed: u32) {
  story = story_of("the baker bought a new hat", seed)
  voices = cues(story).filter(cue => cue.source is :voice(..))
  first = voices[0]
  last = voices[voices.size - 1]
  expect first.is_by(cast.passerby) and last.is_by(cast.baker)
  expect voices[..voices.size - 1].all(cue => cue.ends_ms() + 1000 < last.at_ms)
  expect last.ends_ms() + 1000 < length_ms(story)
  expect gestures(last).all(gesture => gesture.loudness <= 0.03 and gesture.song == 0.0)
  expect gestures(last).map(gesture => (gesture.ms, (gesture.pitch - 59.0).round_to(3)))
    == gestures(first).map(gesture => (gesture.ms, (gesture.pitch - 46.0).round_to(3)))
}

// Writes down plain speech as rumors.tests does. A plain syllable has four gestures.
fn transcribe(speech: [Gesture]) -> Text {
  var heard = List<Text>()
  for syllable in speech.chunks(4) {
    [_, middle, _, pause] = syllable else panic("a syllable is cut short")
    vowel = Vowel.all.first_where(known => known.mouth == middle.mouth) else panic("no such vowel")
    is_stressed = middle.loudness > 0.9 * baker_loudness
    mark = if pause.ms == 0 { "" } else if middle.slide > 0.0 { "?" } else { "." }
    heard.push("{if is_stressed { vowel.name.upper_ascii() } else { copy vowel.name }}{mark}")
  }

  heard.join(" ")
}

fn baker_says(rumor: Str, seed: Int) -> Text {
  pieces = cues(story_of(rumor, seed)).filter(cue => cue.is_by(cast.baker))
  transcribe(pieces.flat_map(piece => gestures(piece)))
}

test "the baker says what was typed" (rumor: Rumor, seed: Int) {
  expect baker_says(rumor.typed(), seed) == rumor.heard()
}

test "the baker asks a question that ends in ?!" {
  expect baker_says("did he really?!", 0) == "IH uh EE ee?"
}

test "the baker says every syllable of a long story, without a gap" {
  story = story_of("the baker bought a new hat, ".repeat(20), 0)
  pieces = cues(story).filter(cue => cue.is_by(cast.baker))
  expect pieces.sum(piece => gestures(piece).size) == 4 * 7 * 20
  expect every at in 1..pieces.size { pieces[at].at_ms == pieces[at - 1].ends_ms() }
  expect pieces[pieces.size - 1].ends_ms() < length_ms(story)
}

test "each neighbor sings their own retelling, on time and from their own bank" (
  rumor: Rumor,
  seed: u32,
) {
  story = story_of(each_rumor(rumor), seed)
  all = cues(story)
  for turn in story.turns() {
    expect all.any(cue => {
      cue.is_by(turn.neighbor.throat)
        and cue.place.side == turn.side
        and cue.at_ms == turn.retelling.starts_ms()
        and cue.ends_ms() == turn.retelling.ends_ms
    })
  }
}

test "each neighbor gasps and then speaks, and a bank has one voice at a time" (
  rumor: Rumor,
  seed: u32,
) {
  story = story_of(each_rumor(rumor), seed)
  side = each(Side.all)
  voices = cues(story).filter(cue => cue.source is :voice(..) and cue.place.side == side)
  expect every at in 1..voices.size { voices[at - 1].ends_ms() <= voices[at].at_ms }
  for house in 0..story.race.bank(side).retellings.size {
    gasp = voices[2 * house]
    expect gasp.is_by(story.cast.at(side, house).throat)
    expect gestures(gasp).all(gesture => gesture.voicing < 0.5)
  }
}

test "only the bank that finishes first cackles, and within the minute" (rumor: Rumor, seed: u32) {
  story = story_of(each_rumor(rumor), seed)
  side = each(Side.all)
  ours = story.race.bank(side).retellings
  theirs = story.race.bank(side.other()).retellings
  last = story.race.houses - 1
  our_ms = ours.get(last)?.ends_ms else Int.max_value()
  their_ms = theirs.get(last)?.ends_ms else Int.max_value()
  is_first = our_ms < their_ms or (our_ms == their_ms and side is :left)

  voices = cues(story).filter(cue => cue.source is :voice(..) and cue.place.side == side)
  cackles = voices[2 * ours.size..]
  expect cackles.size == if is_first { 1 } else { 0 }
  expect cackles.all(cue => cue.at_ms == our_ms and cue.ends_ms() <= story.race.over_ms() <= 60_000)
}

test "a shutter bangs for each neighbor" {
  story = story_of("the baker bought a new hat", 0)
  bangs = cues(story).filter(cue => cue.source is :shutter(_) and cue.place.side is not none)
  expect bangs.map(cue => (cue.at_ms, cue.place.side))
    == story.turns().map(turn => (turn.retelling.opens_ms, some(turn.side)))
}
