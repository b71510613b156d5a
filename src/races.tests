import ./gist
import ./reading
import ./rumors { Rumor, each_rumor }
import ./tellings { Exaggeration }

const hat = "the baker bought a new hat"

fn race_of(rumor: Str, seed: Int) -> Race {
  var rng = random.new(seed)
  run(gist.of(reading.read(rumor)), edit rng)
}

fn expect_each_twist_to_outdo(race: Race) {
  side = each(Side.all)
  for retelling in race.bank(side).retellings {
    twist = retelling.telling.twist else panic("no twist")
    level = retelling.telling.flourishes[twist.at].level(twist.way)
    for rival in race.bank(side.other()).retellings {
      if rival.lands_ms <= retelling.starts_ms() {
        expect rival.telling.flourishes.all(flourish => flourish.level(twist.way) < level)
      }
    }
  }
}

test "each twist beats all that was heard from the other bank" (rumor: Rumor, seed: u32) {
  expect_each_twist_to_outdo(race_of(each_rumor(rumor), seed))
}

test "the banks begin by taking turns, and end by singing at once" (rumor: Rumor, seed: u32) {
  race = race_of(each_rumor(rumor), seed)
  expect race.left.retellings[0].ends_ms <= race.right.retellings[0].starts_ms()

  // On the shortest canal, the second house is already one of the middle ones, which butt in.
  answer = race.right.retellings[0]
  heard_out_ms = if race.houses > 5 { answer.ends_ms } else { answer.lands_ms }
  expect heard_out_ms <= race.left.retellings[1].starts_ms()

  finale = race.bank(race.winner).latest()
  expect race.bank(race.winner.other()).retellings.any(rival => {
    max(rival.starts_ms(), finale.starts_ms()) < min(rival.ends_ms, finale.ends_ms)
  })
}

test "the spec's sentence becomes two operas" (seed: u32) {
  race = race_of(hat, seed)
  expect race.houses >= 8
  expect race.left.latest().telling.flourishes != race.right.latest().telling.flourishes
  expect race.bank(each(Side.all)).latest().telling.record(each(Exaggeration.all)) > 0
}

test "either bank can win" {
  left_wins = List.filled_by(100, seed => race_of(hat, seed).winner).count(side => side is :left)
  expect 25 <= left_wins <= 75
}

// A fixed wait for the leader once let a twist land unheard, with this seed.
test "a waiting leader still hears the other bank" {
  expect_each_twist_to_outdo(race_of("hat", 157039739))
}
