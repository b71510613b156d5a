// The timetable of the race from the first mutter to the cackle.
import random { Rng }
import ./banks {
  Bank, Retelling, Side, is_raceable, is_telling, keeps_pace, longest_turn_ms, outdoes_all_heard,
}
import ./delivery
import ./syllables { Syllable }
import ./tellings { Flourish, levels_used }

const minute_ms = 60_000
const opening_ms = 900  // The water has the canal to itself at first.
const latest_start_ms = opening_ms + banks.lead_in_ms + banks.max_phrase_ms  // The mutter's end.
pub const cackle_ms = 2900
pub const max_houses = tellings.max_retellings / 2

// Races along one canal differ by ten seconds or more, so one that overruns doesn't rule it out.
const tries_per_canal = 100

pub type Houses = Int where 2 <= it <= max_houses

// The bridge is at the last of each bank's `houses`.
pub data Race { left: Bank, right: Bank, houses: Int, winner: Side }

pub fn Race.bank(self, side: Side) -> read Bank {
  if side is :left { @left } else { @right }
}

// When the winner reaches the bridge, and the cackle starts.
pub fn Race.won_ms(self) -> Int { @bank(@winner).latest().ends_ms }

// The loser finishes the retelling that it's in the middle of.
pub fn Race.over_ms(self) -> Int {
  max(@won_ms() + cackle_ms, @bank(@winner.other()).latest().ends_ms)
}

// The winner has sung at every house, and the other bank was still singing when it finished, but
// opened no shutter after that. A dead heat goes to the left.
spec fn is_fairly_won(race: Race) -> Bool {
  (winner, loser) = if race.winner is :left {
    (race.left, race.right)
  } else {
    (race.right, race.left)
  }

  winner.retellings.size == race.houses
    and loser.retellings.size <= race.houses
    and winner.latest().ends_ms <= loser.latest().ends_ms
    and (race.winner is :left or winner.latest().ends_ms < loser.latest().ends_ms)
    and every retelling in loser.retellings { retelling.opens_ms <= winner.latest().ends_ms }
}

// Both banks overhear the whole phrase, with nothing exaggerated.
spec fn starts_plainly(race: Race, phrase: [Syllable]) -> Bool {
  mutter = race.left.source.telling
  race.right.source == race.left.source
    and mutter.flourishes.size == phrase.size
    and every flourish in mutter.flourishes {
      flourish == Flourish { higher: 0, longer: 0, trill: 0 }
    }
}

// All that a race has to be, however long it takes.
spec fn is_well_run(race: Race, phrase: [Syllable]) -> Bool {
  starts_plainly(race, phrase)
    and is_fairly_won(race)
    and outdoes_all_heard(race.left, race.right)
    and outdoes_all_heard(race.right, race.left)
}

// All that a story's race has to be. The minute is held against `over_ms`, and against the banks'
// own times. The canal is held to the nine houses that users are promised, and to the cast's size.
pub spec fn is_whole(race: Race, phrase: [Syllable]) -> Bool {
  (left_ms, right_ms) = (race.left.latest().ends_ms, race.right.latest().ends_ms)
  is_well_run(race, phrase)
    and race.over_ms() <= 60_000
    and max(left_ms, right_ms) <= 60_000
    and min(left_ms, right_ms) + cackle_ms <= 60_000
    and 2 <= race.houses <= min(9, max_houses)
}

// A wordier rumor gets a shorter canal, so that it still reaches the bridge within the minute.
pub fn run(phrase: [Syllable], edit rng: Rng) -> Race {
  proved require is_raceable(phrase)
  claim never panics
  claim terminates
  claim is_whole(result, phrase)

  for houses in reverse 1..=max_houses {
    invariant houses >= 2  // Two houses always fit in the minute.

    race = run_past(houses, phrase, edit rng)
    if race.over_ms() <= minute_ms { return race }
  }

  panic("a phrase is too long to race")
}

// Runs a rumor's `usual` race again, along a canal of the length that was asked for. The minute
// comes first, so if no race fits in it there, the canal is shortened until one does.
pub fn resize(usual: Race, asked: Houses, phrase: [Syllable], rng: Rng) -> Race {
  proved require is_raceable(phrase) and is_whole(usual, phrase)
  claim never panics
  claim terminates
  claim is_whole(result, phrase)
  claim result.houses <= asked
  claim if asked >= usual.houses { result.houses >= usual.houses }
  claim if result.houses == usual.houses { result == usual }

  for houses in reverse 1..=asked {
    invariant houses >= 2  // Two houses always fit in the minute.
    invariant if asked >= usual.houses { houses >= usual.houses }

    if houses == usual.houses { return usual }

    // Each length starts from the same draws, so its race doesn't depend on what was asked for.
    var draws = copy rng
    for tries in 0..tries_per_canal {
      invariant tries == 0 or houses > 2

      race = run_past(houses, phrase, edit draws)
      if race.over_ms() <= minute_ms { return race }
    }
  }

  panic("a phrase is too long to race")
}

fn run_past(houses: Size, phrase: [Syllable], edit rng: Rng) -> Race {
  proved require is_raceable(phrase) and 1 <= houses <= max_houses
  claim never panics
  claim terminates
  claim is_well_run(result, phrase) and result.houses == houses
  claim 0 <= result.won_ms()
  claim max(result.left.latest().ends_ms, result.right.latest().ends_ms)
    <= latest_start_ms + 2 * houses * longest_turn_ms(houses)

  mutter = first_mutter(phrase)
  var left = Bank(mutter), right = Bank(mutter)
  loop {
    decreases 2 * houses - left.retellings.size - right.retellings.size
    invariant left.source == mutter and right.source == mutter
    invariant is_telling(left, phrase) and left.retellings.size <= houses
    invariant is_telling(right, phrase) and right.retellings.size <= houses
    invariant outdoes_all_heard(left, right) and outdoes_all_heard(right, left)
    invariant keeps_pace(left, right) and keeps_pace(right, left)
    invariant levels_used(left.latest().telling, right.latest().telling)
      <= left.retellings.size + right.retellings.size
    invariant max(left.latest().ends_ms, right.latest().ends_ms)
      <= latest_start_ms + (left.retellings.size + right.retellings.size) * longest_turn_ms(houses)

    // The bank that falls silent first is the next to go on, unless it has run out of houses.
    if left.latest().ends_ms <= right.latest().ends_ms {
      if left.retellings.size == houses { return Race { left, right, houses, winner: :left } }
      left.pass_on(phrase, right, patience_ms(left, right, houses), edit rng)
    } else {
      if right.retellings.size == houses { return Race { left, right, houses, winner: :right } }
      right.pass_on(phrase, left, patience_ms(right, left, houses), edit rng)
    }
  }
}

fn first_mutter(phrase: [Syllable]) -> Retelling {
  telling = tellings.truth(phrase.size)
  ends_ms = opening_ms + banks.lead_in_ms + delivery.length_ms(phrase, telling, phrase.size)
  Retelling { telling, opens_ms: opening_ms, lands_ms: ends_ms, ends_ms }
}

// Until when a bank's next house waits. The first ones take turns, so that the tune can be learned.
// The middle ones butt in once they've heard the twist, and the rest just race.
// Nobody waits past the end of the rival's retelling, or its next would come unheard in between.
fn patience_ms(bank: Bank, across: Bank, houses: Int) -> Int {
  percent_run = 100 * bank.retellings.size / houses
  if percent_run < 20 { return across.latest().ends_ms - banks.lead_in_ms / 2 }
  if percent_run < 55 { return across.latest().lands_ms }

  // The leader gloats away most of its lead, or the bank that spoke first would always win.
  is_leading = bank.retellings.size >= across.retellings.size
  lead_ms = if is_leading { across.latest().ends_ms - bank.latest().ends_ms } else { 0 }
  bank.latest().ends_ms + lead_ms * 3 / 4
}
