import ./ears
import ./helpers { story_of }
import ./races { Houses }
import ./rumors { Rumor, each_rumor }
import ./syllables { Vowel }

// Tries the canal that a rumor gets anyway, and one of the drawn length.
fn each_canal(drawn: Houses) -> Houses? { each(none, some(drawn)) }

fn gestures(cue: Cue) -> List<Gesture> {
  :voice(_, gestures) = cue.source else return []
  gestures
}

fn Cue.ends_ms(self) -> Int { @at_ms + gestures(self).sum(gesture => gesture.ms) }

fn Cue.is_by(self, throat: Throat) -> Bool { @source is :voice(speaker, _) and speaker == throat }

test "the baker speaks last, alone and small, in the first mutter's rhythm and tune" (
  seed: u32,
  houses: Houses,
) {
  story = story_of("the baker bought a new hat", seed, houses: each_canal(houses))
  voices = cues(story).filter(cue => cue.source is :voice(..))
  first = voices[0]
  last = voices[voices.size - 1]
  expect first.is_by(cast.passerby) and last.is_by(cast.baker)
  expect voices[..voices.size - 1].all(cue => cue.ends_ms() + 1000 < last.at_ms)
  expect last.ends_ms() + 1000 < length_ms(story)
  expect gestures(last).all(gesture => gesture.loudness <= 0.03 and gesture.song == 0.0)
  expect gestures(last).map(gesture => (gesture.ms, (gesture.pitch - 59.0).round_to(3)))
    == gestures(first).map(gesture => (gesture.ms, (gesture.pitch - 46.0).round_to(3)))
}

// Writes down plain speech as rumors.tests does. A plain syllable has four gestures.
fn transcribe(speech: [Gesture]) -> Text {
  var heard = List<Text>()
  for syllable in speech.chunks(4) {
    [_, middle, _, pause] = syllable else panic("a syllable is cut short")
    vowel = Vowel.all.first_where(known => known.mouth == middle.mouth) else panic("no such vowel")
    is_stressed = middle.loudness > 0.9 * baker_loudness
    mark = if pause.ms == 0 { "" } else if middle.slide > 0.0 { "?" } else { "." }
    heard.push("{if is_stressed { vowel.name.upper_ascii() } else { copy vowel.name }}{mark}")
  }

  heard.join(" ")
}

fn baker_says(rumor: Str, seed: Int) -> Text {
  pieces = cues(story_of(rumor, seed)).filter(cue => cue.is_by(cast.baker))
  transcribe(pieces.flat_map(piece => gestures(piece)))
}

test "the baker says what was typed" (rumor: Rumor, seed: Int) {
  expect baker_says(rumor.typed(), seed) == rumor.heard()
}

test "the baker asks a question that ends in ?!" {
  expect baker_says("did he really?!", 0) == "IH uh EE ee?"
}

test "the baker says every syllable of a long story, without a gap" {
  story = story_of("the baker bought a new hat, ".repeat(20), 0)
  pieces = cues(story).filter(cue => cue.is_by(cast.baker))
  expect pieces.sum(piece => gestures(piece).size) == 4 * 7 * 20
  expect every at in 1..pieces.size { pieces[at].at_ms == pieces[at - 1].ends_ms() }
  expect pieces[pieces.size - 1].ends_ms() < length_ms(story)
}

test "each neighbor sings their own retelling, on time and from their own bank" (
  rumor: Rumor,
  seed: u32,
) {
  story = story_of(each_rumor(rumor), seed)
  all = cues(story)
  for turn in story.turns() {
    expect all.any(cue => {
      cue.is_by(turn.neighbor.throat)
        and cue.place.side == turn.side
        and cue.at_ms == turn.retelling.starts_ms()
        and cue.ends_ms() == turn.retelling.ends_ms
    })
  }
}

// What's sung on one syllable. It starts on `pitch` and finishes on `end`. `ms` is how long its
// vowel lasts apart from any trill.
data Note { pitch: F64, end: F64, ms: Int, turns: Int }

fn Note.is_asked(self) -> Bool { @end >= @pitch + 4.0 }

// Each syllable is a consonant, a vowel, any trill and rise, a tail and a silence.
fn notes(speech: [Gesture]) -> List<Note> {
  var sung = List<Note>(), from = 0
  for at, gesture in speech {
    if gesture.loudness > 0.0 { continue }
    vowel = speech[from + 1..at - 1]
    pitch = vowel[0].pitch
    turns = vowel.count(turn => turn.pitch >= pitch + 2.0)
    sung.push(Note {
      pitch,
      end: speech[at - 1].pitch,
      ms: vowel.sum(part => part.ms) - 130 * turns,
      turns,
    })

    from = at + 1
  }

  sung
}

fn speech_of(all: [Cue], turn: Turn) -> List<Gesture> {
  cue = all.first_where(cue => {
    cue.is_by(turn.neighbor.throat) and cue.at_ms == turn.retelling.starts_ms()
  }) else panic("the neighbor doesn't speak")

  gestures(cue)
}

test "each neighbor sings the high notes, holds and trills of the plan" (rumor: Rumor, seed: u32) {
  story = story_of(each_rumor(rumor), seed)
  all = cues(story)
  muttered = notes(all.filter(cue => cue.is_by(cast.passerby)).flat_map(cue => gestures(cue)))
  for turn in story.turns() {
    throat = turn.neighbor.throat
    sung = notes(speech_of(all, turn))
    expect sung.size == story.phrase.size
    for at, flourish in turn.retelling.telling.flourishes {
      expect sung[at].ms == muttered[at].ms + [0, 300, 600, 900, 1200, 1600, 2100][flourish.longer]
      expect sung[at].turns == [0, 3, 5, 7, 9, 11, 13][flourish.trill]

      // The mutter's tune is moved to this throat, and a sung note goes up to be in key.
      spoken = muttered[at].pitch + F64(throat.pitch - cast.passerby.pitch)
      if flourish.higher > 0 {
        expect sung[at].pitch == F64(throat.register.tonic + ears.heights[flourish.higher])
      } else {
        expect sung[at].pitch == spoken or (flourish.total() > 0 and sung[at].pitch == spoken + 1.0)
      }
    }
  }
}

// This doesn't look at the plan's flourishes, only at what one house sings after another.
test "a listener hears just one thing grow from house to house" (rumor: Rumor, seed: u32) {
  story = story_of(each_rumor(rumor), seed)
  all = cues(story)
  for side in Side.all {
    turns = story.turns().filter(turn => turn.side == side)
    for house in 1..turns.size {
      before = notes(speech_of(all, turns[house - 1]))
      after = notes(speech_of(all, turns[house]))

      // Speech follows the throat's own pitch, and a high note doesn't.
      shift = F64(turns[house].neighbor.throat.pitch - turns[house - 1].neighbor.throat.pitch)
      lowest_high_note = F64(turns[house].neighbor.throat.register.tonic + 7)
      var growths = 0
      for at, now in after {
        was = before[at]
        if now.ms >= was.ms + 300 { growths += 1 } else { expect now.ms == was.ms }
        if now.turns >= was.turns + 2 { growths += 1 } else { expect now.turns == was.turns }
        if now.pitch < lowest_high_note {
          expect (now.pitch - was.pitch - shift).abs() <= 1.0
        } else if now.pitch >= was.pitch + 3.0 {
          growths += 1
        } else {
          expect now.pitch == was.pitch
        }
      }

      expect growths == 1
    }
  }
}

test "every neighbor asks just the questions that the passerby did" (rumor: Rumor, seed: u32) {
  story = story_of(each_rumor(rumor), seed)
  all = cues(story)
  muttered = notes(all.filter(cue => cue.is_by(cast.passerby)).flat_map(cue => gestures(cue)))
  for turn in story.turns() {
    expect notes(speech_of(all, turn)).map(note => note.is_asked())
      == muttered.map(note => note.is_asked())
  }
}

test "a twist lands 130 ms into its own syllable" (rumor: Rumor, seed: u32) {
  story = story_of(each_rumor(rumor), seed)
  all = cues(story)
  for turn in story.turns() {
    retelling = turn.retelling
    twist = retelling.telling.twist else panic("no twist")
    var ms = retelling.starts_ms(), syllables = 0
    for gesture in speech_of(all, turn) {
      if syllables == twist.at { break }
      ms += gesture.ms
      if gesture.loudness == 0.0 { syllables += 1 }
    }

    expect retelling.lands_ms == ms + 130
  }
}

test "each neighbor gasps and then speaks, and a bank has one voice at a time" (
  rumor: Rumor,
  seed: u32,
  houses: Houses,
) {
  story = story_of(each_rumor(rumor), seed, houses: each_canal(houses))
  side = each(Side.all)
  voices = cues(story).filter(cue => cue.source is :voice(..) and cue.place.side == side)
  expect every at in 1..voices.size { voices[at - 1].ends_ms() <= voices[at].at_ms }
  for house in 0..story.race.bank(side).retellings.size {
    gasp = voices[2 * house]
    expect gasp.is_by(story.cast.at(side, house).throat)
    expect gestures(gasp).all(gesture => gesture.voicing < 0.5)
  }
}

test "only the bank that finishes first cackles, and within the minute" (
  rumor: Rumor,
  seed: u32,
  houses: Houses,
) {
  story = story_of(each_rumor(rumor), seed, houses: each_canal(houses))
  side = each(Side.all)
  ours = story.race.bank(side).retellings
  theirs = story.race.bank(side.other()).retellings
  last = story.race.houses - 1
  our_ms = ours.get(last)?.ends_ms else Int.max_value()
  their_ms = theirs.get(last)?.ends_ms else Int.max_value()
  is_first = our_ms < their_ms or (our_ms == their_ms and side is :left)

  voices = cues(story).filter(cue => cue.source is :voice(..) and cue.place.side == side)
  cackles = voices[2 * ours.size..]
  expect cackles.size == if is_first { 1 } else { 0 }
  expect cackles.all(cue => cue.at_ms == our_ms and cue.ends_ms() <= story.race.over_ms() <= 60_000)
}

// How loud each of the winning bank's shutters is, and how much it echoes.
fn winning_bangs(story: Story) -> List<(F64, F64)> {
  cues(story).filter(cue => cue.place.side == story.race.winner).filter_map(cue => {
    if cue.source is :shutter(loudness) { some((loudness, cue.place.echo)) } else { none }
  })
}

test "the houses come nearer all the way, and every canal's bridge is as near" (
  rumor: Rumor,
  seed: u32,
  houses: Houses,
) {
  bangs = winning_bangs(story_of(rumor.typed(), seed, houses: houses))
  expect every at in 1..bangs.size {
    bangs[at].0 > bangs[at - 1].0 and bangs[at].1 < bangs[at - 1].1
  }

  expect bangs.last() == winning_bangs(story_of(rumor.typed(), seed)).last()
}

// A voice's peaks are about three times its level, and the limiter's knee is at 0.7.
test "no voice is asked to be loud enough to lean on the limiter" (rumor: Rumor, seed: u32) {
  for cue in cues(story_of(each_rumor(rumor), seed)) {
    expect gestures(cue).all(gesture => gesture.loudness * max(1.0, gesture.swell) < 0.25)
  }
}

test "a shutter bangs for each neighbor" {
  story = story_of("the baker bought a new hat", 0)
  bangs = cues(story).filter(cue => cue.source is :shutter(_) and cue.place.side is not none)
  expect bangs.map(cue => (cue.at_ms, cue.place.side))
    == story.turns().map(turn => (turn.retelling.opens_ms, some(turn.side)))
}
