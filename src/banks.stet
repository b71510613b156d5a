// One row of houses, and what has been said along it so far. Times count from the start of the
// file.
import random { Rng }
import ./delivery
import ./syllables { Syllable }
import ./tellings {
  Telling, goes_no_further, grows_from, levels_used, max_retellings, outdoes, top_level,
  total_levels,
}

pub type Side = left | right

pub fn Side.other(self) -> Side {
  if self is :left { :right } else { :left }
}

// The time from a shutter's bang to the first syllable, which has the gasp in it.
pub const lead_in_ms = 520

// How much of the exaggerated syllable has to be sung before the other bank gets the point.
const recognition_ms = 130

// A neighbor takes less than this to get to the shutter.
const dawdle_ms = 120

// The longest that a phrase can take to say plainly. `gist` cuts a sentence down to 5000 ms, and
// then ends it as a clause, for which `delivery` adds a drawl of 90 ms and a pause of 120.
pub const max_phrase_ms = 5210

pub spec fn is_raceable(phrase: [Syllable]) -> Bool {
  phrase.size > 0 and delivery.plain_length_ms(phrase) <= max_phrase_ms
}

// The most that a bank's first, second or later house can add to the race.
pub spec fn longest_turn_ms(house: Int) -> Int {
  dawdle_ms + lead_in_ms + max_phrase_ms + house * top_level * delivery.max_level_ms
}

pub data Retelling {
  telling: Telling,
  opens_ms: Int,  // The shutter bangs.
  lands_ms: Int,  // The new exaggeration has been heard.
  ends_ms: Int,
}

pub fn Retelling.starts_ms(self) -> Int { @opens_ms + lead_in_ms }

// `source` is the mutter that the first house overhears. Each house adds one retelling.
pub type Bank { pub readonly source: Retelling, pub readonly retellings: List<Retelling> = [] }
  claim if @retellings.size > 0 { follows(@source, @retellings[0]) }
  claim every at in 1..@retellings.size { follows(@retellings[at - 1], @retellings[at]) }
  claim every retelling in @retellings { retelling.lands_ms <= retelling.ends_ms }

  // No exaggeration is ever taken back.
  claim every retelling in @retellings { goes_no_further(@source.telling, retelling.telling) }
  claim every later in 0..@retellings.size {
    every earlier in 0..later {
      goes_no_further(@retellings[earlier].telling, @retellings[later].telling)
    }
  }

// A neighbor hears next door out, and adds one exaggeration.
spec fn follows(before: Retelling, after: Retelling) -> Bool {
  grows_from(before.telling, after.telling) and before.ends_ms <= after.opens_ms <= after.ends_ms
}

pub fn Bank.new(source: Retelling) -> Bank { Bank { source } }

pub fn Bank.latest(self) -> read Retelling {
  if @retellings.is_empty() { @source } else { @retellings[@retellings.size - 1] }
}

// The newest version whose exaggeration has crossed the water by this time.
pub fn Bank.heard_by(self, ms: Int) -> read Telling {
  claim never panics
  claim goes_no_further(result, @latest().telling)
  claim every retelling in @retellings {
    if retelling.lands_ms <= ms { goes_no_further(retelling.telling, result) }
  }

  if @retellings.last_where(retelling => retelling.lands_ms <= ms) is some(heard) {
    return heard.telling
  }

  @source.telling
}

// The bank's latest version is of this phrase, and no more exaggerated than its houses could make
// it.
pub spec fn is_telling(bank: Bank, phrase: [Syllable]) -> Bool {
  latest = bank.latest()
  latest.telling.flourishes.size == phrase.size
    and total_levels(latest.telling) <= top_level * bank.retellings.size
    and 0 <= latest.lands_ms <= latest.ends_ms
}

// Each twist outdoes every version whose own twist had crossed the water by the time that it began.
pub spec fn outdoes_all_heard(bank: Bank, across: Bank) -> Bool {
  every retelling in bank.retellings {
    every rival in across.retellings {
      if rival.lands_ms <= retelling.opens_ms + lead_in_ms {
        outdoes(rival.telling, retelling.telling)
      }
    }
  }
}

// No house has waited past the end of the rival's latest retelling. That one may win the race, or
// the next may land unheard.
pub spec fn keeps_pace(bank: Bank, across: Bank) -> Bool {
  every retelling in bank.retellings { retelling.opens_ms <= across.latest().ends_ms }
}

// Opens the next house's shutter, no sooner than `earliest_ms`.
pub fn Bank.pass_on(edit self, phrase: [Syllable], across: Bank, earliest_ms: Int, edit rng: Rng) {
  proved require is_raceable(phrase) and is_telling(self, phrase)
  proved require levels_used(@latest().telling, across.latest().telling) < max_retellings
  proved require @retellings.size < max_retellings
  proved require max(@latest().ends_ms, earliest_ms) <= across.latest().ends_ms
  proved require across.latest().ends_ms <= 1_000_000  // So that no sum overflows.
  proved require outdoes_all_heard(self, across) and outdoes_all_heard(across, self)
  proved require keeps_pace(self, across) and keeps_pace(across, self)
  claim never panics
  claim @source == old @source
  claim @retellings.size == old @retellings.size + 1 and is_telling(self, phrase)
  claim levels_used(@latest().telling, across.latest().telling)
    <= levels_used((old self).latest().telling, across.latest().telling) + 1
  claim @latest().ends_ms <= across.latest().ends_ms + longest_turn_ms(@retellings.size)
  claim outdoes_all_heard(self, across) and outdoes_all_heard(across, self)
  claim keeps_pace(self, across) and keeps_pace(across, self)

  ready_ms = max(@latest().ends_ms, earliest_ms)
  opens_ms = min(ready_ms + rng.below(dawdle_ms), across.latest().ends_ms)
  starts_ms = opens_ms + lead_in_ms
  telling = tellings.retell(phrase, @latest().telling, across.heard_by(starts_ms), edit rng)
  twist = telling.twist else panic("a retelling has a twist")
  proof delivery.bounds_of_length(phrase, telling, twist.at)
  lands_ms = starts_ms + delivery.length_ms(phrase, telling, twist.at) + recognition_ms
  ends_ms = starts_ms + delivery.length_ms(phrase, telling, phrase.size)
  @retellings.push(Retelling { telling, opens_ms, lands_ms, ends_ms })
}
