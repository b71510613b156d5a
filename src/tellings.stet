// How a rumor grows: each listener adds one exaggeration to what they were told.
import random { Rng }
import ./syllables { Syllable }

pub type Exaggeration = higher | longer | trill

// How far a syllable has been taken in one way. At 0 it's just spoken.
pub const top_level = 6
pub type Level = Int where 0 <= it <= top_level

// All that has been done to one syllable.
pub data Flourish { higher: Level = 0, longer: Level = 0, trill: Level = 0 }

// What a retelling added, and to which syllable.
pub data Twist { at: Size, way: Exaggeration }

// One version of the rumor, with a flourish for each syllable. Only the truth has no twist.
pub data Telling { flourishes: List<Flourish>, twist: Twist? }

pub fn Flourish.level(self, way: Exaggeration) -> Level {
  match way {
    :higher => @higher
    :longer => @longer
    :trill => @trill
  }
}

pub fn Flourish.total(self) -> Int { @higher + @longer + @trill }

pub fn truth(syllables: Size) -> Telling {
  claim result.flourishes.size == syllables
  claim total_levels(result) == 0
  claim every flourish in result.flourishes {
    flourish == Flourish { higher: 0, longer: 0, trill: 0 }
  }

  Telling { flourishes: List.filled(syllables, Flourish {}), twist: none }
}

// The furthest that any syllable goes in this way.
pub fn Telling.record(self, way: Exaggeration) -> Level {
  claim never panics
  claim every flourish in @flourishes { flourish.level(way) <= result }
  claim result == 0 or any flourish in @flourishes { flourish.level(way) == result }

  var record: Level = 0
  for flourish in @flourishes { record = max(record, flourish.level(way)) }
  record
}

pub spec fn total_levels(telling: Telling) -> Int {
  telling.flourishes.sum(flourish => flourish.total())
}

// How many levels two tellings have used up between them, out of `max_retellings`.
pub spec fn levels_used(one: Telling, other: Telling) -> Int {
  max(one.record(:higher), other.record(:higher))
    + max(one.record(:longer), other.record(:longer))
    + max(one.record(:trill), other.record(:trill))
}

// No record of the earlier telling is above the later one's.
pub spec fn goes_no_further(earlier: Telling, later: Telling) -> Bool {
  earlier.record(:higher) <= later.record(:higher)
    and earlier.record(:longer) <= later.record(:longer)
    and earlier.record(:trill) <= later.record(:trill)
}

// This one of a flourish's three levels has gone up, and the other two are as they were.
spec fn has_grown_once(before: Flourish, after: Flourish, way: Exaggeration) -> Bool {
  match way {
    :higher => after.higher > before.higher and after == Flourish { ..before, higher: after.higher }
    :longer => after.longer > before.longer and after == Flourish { ..before, longer: after.longer }
    :trill => after.trill > before.trill and after == Flourish { ..before, trill: after.trill }
  }
}

// The syllable that the twist names has grown in the twist's way, and every other is as it was.
pub spec fn grows_from(before: Telling, after: Telling) -> Bool {
  after.flourishes.size == before.flourishes.size
    and after.twist is some(twist)
    and twist.at < before.flourishes.size
    and has_grown_once(before.flourishes[twist.at], after.flourishes[twist.at], twist.way)
    and every at in 0..before.flourishes.size {
      at == twist.at or after.flourishes[at] == before.flourishes[at]
    }
}

// The twist takes its syllable further than any syllable of the rival's goes in the same way.
pub spec fn outdoes(rival: Telling, telling: Telling) -> Bool {
  telling.twist is some(twist)
    and twist.at < telling.flourishes.size
    and every flourish in rival.flourishes {
      flourish.level(twist.way) < telling.flourishes[twist.at].level(twist.way)
    }
}

// `previous` came from next door, and `rival` from across the water.
pub fn retell(phrase: [Syllable], previous: Telling, rival: Telling, edit rng: Rng) -> Telling {
  proved require 0 < phrase.size == previous.flourishes.size
  proved require levels_used(previous, rival) < max_retellings
  claim never panics
  claim grows_from(previous, result)
  claim outdoes(rival, result)
  claim total_levels(result) <= total_levels(previous) + top_level
  claim result.twist is some(twist) and every way: Exaggeration {
    result.record(way)
      == if way == twist.way {
        max(previous.record(way), rival.record(way)) + 1
      } else {
        previous.record(way)
      }
  }

  way = choose_way(previous, rival, edit rng)
  at = juiciest(phrase, previous, way, edit rng)
  level = max(previous.record(way), rival.record(way)) + 1
  var flourishes = copy previous.flourishes
  match way {
    :higher => flourishes[at].higher = level
    :longer => flourishes[at].longer = level
    :trill => flourishes[at].trill = level
  }

  Telling { flourishes, twist: Twist { at, way } }
}

// A retelling raises one record by one level, so this many always have room.
pub const max_retellings = Exaggeration.all.size * top_level

// A gossip likes to beat the rival at their own game, and not to repeat next door's trick.
fn choose_way(previous: Telling, rival: Telling, edit rng: Rng) -> Exaggeration {
  proved require levels_used(previous, rival) < max_retellings
  claim never panics
  claim max(previous.record(result), rival.record(result)) < top_level

  var temptations = List<(Exaggeration, Int)>()
  for way in Exaggeration.all {
    record = max(previous.record(way), rival.record(way))
    if record == top_level { continue }
    var temptation = rng.below(5) - 2 * record
    if rival.twist?.way == way { temptation += 3 }
    if previous.twist?.way == way { temptation -= 3 }
    temptations.push((way, temptation))
  }

  (way, _) = temptations.max_by(pair => pair.1) else panic("more than max_retellings")
  way
}

// Stressed, open syllables are the juiciest. A held note asks to be lifted, but one that has been
// milked already goes stale, which spreads the flourishes out into a tune.
fn juiciest(phrase: [Syllable], previous: Telling, way: Exaggeration, edit rng: Rng) -> Size {
  proved require 0 < phrase.size == previous.flourishes.size
  claim never panics
  claim result < phrase.size

  var juices = List<Int>()
  for at, syllable in phrase {
    flourish = previous.flourishes[at]
    var juice = syllable.vowel.juice + rng.below(4) - flourish.total() / 3
    if syllable.is_stressed { juice += 6 }
    if syllable.ends_clause() { juice += 1 }
    if previous.twist?.at == at { juice -= 3 }
    if flourish.level(way) > 0 { juice -= 3 }
    if way is :higher and flourish.longer + flourish.trill > 0 { juice += 3 }
    juices.push(juice)
  }

  juices.find_max_by(juice => juice) else panic("a phrase has no syllables")
}
