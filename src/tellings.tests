import ./reading
import ./syllables { Vowel }

const hat = reading.read("the baker bought a new hat")

test "the first exaggeration is a small one, on a stressed syllable" (seed: u32) {
  var rng = random.new(seed)
  telling = retell(hat, truth(7), truth(7), edit rng)
  expect telling.flourishes.sum(flourish => flourish.total()) == 1
  expect telling.twist is some(twist) and hat[twist.at].is_stressed
}

test "when the rival has taken two ways to the top, the third is beaten" (seed: u32) {
  var rng = random.new(seed), rival = truth(7)
  rival.flourishes[1] = Flourish { higher: 6, longer: 4, trill: 6 }
  telling = retell(hat, truth(7), rival, edit rng)
  expect telling.flourishes.filter(flourish => flourish.total() > 0) == [Flourish { longer: 5 }]
}

test "two banks have room for max_retellings, whichever goes next" (seed: u32) {
  var rng = random.new(seed), banks = [truth(7), truth(7)]
  for _ in 0..max_retellings {
    next = rng.below(2)
    banks[next] = retell(hat, banks[next], banks[1 - next], edit rng)
  }

  expect Exaggeration.all.all(way => max(banks[0].record(way), banks[1].record(way)) == 6)
}

// Of 200 gossips who hear two syllables that differ only in their vowels, how many pick the first.
fn picks_of_first(vowels: [Vowel; 2], is_stressed: Bool, edit rng: Rng) -> Int {
  phrase = vowels.map(vowel => Syllable { ..hat[0], vowel, glide: vowel, is_stressed })
  var picks = 0
  for _ in 0..200 {
    if retell(phrase, truth(2), truth(2), edit rng).twist?.at == 0 { picks += 1 }
  }

  picks
}

test "an open vowel is picked more often than a closed one, other things being equal" {
  open = each(Vowel.ah, Vowel.a, Vowel.aw, Vowel.oh)
  closed = each(Vowel.ih, Vowel.ee, Vowel.oo)
  is_stressed = each(true, false)
  var rng = random.new(0)
  picks = picks_of_first([open, closed], is_stressed, edit rng)
    + 200
    - picks_of_first([closed, open], is_stressed, edit rng)

  // A gossip who didn't care would pick it 200 times of the 400, give or take 10.
  expect picks > 250
}

test "the first neighbor picks tall or hat more often than Tim or hid" {
  phrase = reading.read("Tim hid his tall hat")
  var rng = random.new(0), picks = [0; 5]
  for _ in 0..400 {
    twist = retell(phrase, truth(5), truth(5), edit rng).twist else panic("no twist")
    picks[twist.at] += 1
  }

  expect min(picks[3], picks[4]) > max(picks[0], picks[1])
}
