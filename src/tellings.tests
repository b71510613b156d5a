import ./reading

const hat = reading.read("the baker bought a new hat")

test "the first exaggeration is a small one, on a stressed syllable" (seed: u32) {
  var rng = random.new(seed)
  telling = retell(hat, truth(7), truth(7), edit rng)
  expect telling.flourishes.sum(flourish => flourish.total()) == 1
  expect telling.twist is some(twist) and hat[twist.at].is_stressed
}

test "when the rival has taken two ways to the top, the third is beaten" (seed: u32) {
  var rng = random.new(seed), rival = truth(7)
  rival.flourishes[1] = Flourish { higher: 6, longer: 4, trill: 6 }
  telling = retell(hat, truth(7), rival, edit rng)
  expect telling.flourishes.filter(flourish => flourish.total() > 0) == [Flourish { longer: 5 }]
}

test "two banks have room for max_retellings, whichever goes next" (seed: u32) {
  var rng = random.new(seed), banks = [truth(7), truth(7)]
  for _ in 0..max_retellings {
    next = rng.below(2)
    banks[next] = retell(hat, banks[next], banks[1 - next], edit rng)
  }

  expect Exaggeration.all.all(way => max(banks[0].record(way), banks[1].record(way)) == 6)
}
