// One row of houses, and what has been said along it so far. Times count from the start of the
// file.
import random { Rng }
import ./delivery
import ./syllables { Syllable }
import ./tellings { Telling, grows_from }

pub type Side = left | right

pub fn Side.other(self) -> Side {
  if self is :left { :right } else { :left }
}

// The time from a shutter's bang to the first syllable, which has the gasp in it.
pub const lead_in_ms = 520

// How much of the exaggerated syllable has to be sung before the other bank gets the point.
const recognition_ms = 130

pub data Retelling {
  telling: Telling,
  opens_ms: Int,  // The shutter bangs.
  lands_ms: Int,  // The new exaggeration has been heard.
  ends_ms: Int,
}

pub fn Retelling.starts_ms(self) -> Int { @opens_ms + lead_in_ms }

// `source` is the mutter that the first house overhears. Each house adds one retelling.
pub type Bank { pub readonly source: Retelling, pub readonly retellings: List<Retelling> = [] }
  claim if @retellings.size > 0 { follows(@source, @retellings[0]) }
  claim every at in 1..@retellings.size { follows(@retellings[at - 1], @retellings[at]) }

// A neighbor hears next door out, and adds one exaggeration.
spec fn follows(before: Retelling, after: Retelling) -> Bool {
  grows_from(before.telling, after.telling) and before.ends_ms <= after.opens_ms <= after.ends_ms
}

pub fn Bank.new(source: Retelling) -> Bank { Bank { source } }

pub fn Bank.latest(self) -> read Retelling {
  if @retellings.is_empty() { @source } else { @retellings[@retellings.size - 1] }
}

// The newest version whose exaggeration has crossed the water by this time.
pub fn Bank.heard_by(self, ms: Int) -> read Telling {
  if @retellings.last_where(retelling => retelling.lands_ms <= ms) is some(heard) {
    return heard.telling
  }

  @source.telling
}

// Opens the next house's shutter, no sooner than `earliest_ms`.
pub fn Bank.pass_on(edit self, phrase: [Syllable], across: Bank, earliest_ms: Int, edit rng: Rng) {
  claim @retellings.size == old @retellings.size + 1

  opens_ms = max(@latest().ends_ms, earliest_ms) + rng.below(120)
  starts_ms = opens_ms + lead_in_ms
  telling = tellings.retell(phrase, @latest().telling, across.heard_by(starts_ms), edit rng)
  twist = telling.twist else panic("a retelling has a twist")
  lands_ms = starts_ms + delivery.length_ms(phrase, telling, twist.at) + recognition_ms
  ends_ms = starts_ms + delivery.length_ms(phrase, telling, phrase.size)
  @retellings.push(Retelling { telling, opens_ms, lands_ms, ends_ms })
}
