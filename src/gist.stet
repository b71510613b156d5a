// The part of a sentence that the neighbors pass on.
import ./banks { is_raceable }
import ./delivery { plain_length_ms }
import ./syllables { Syllable }

// If a phrase took longer to say, a minute would hold too few retellings to reach an opera.
// Ending a stretch as a clause can take it past this, as far as `banks.max_phrase_ms`.
const max_ms = 5000

// The phrase is a run of the sentence's own syllables, though its last may end differently.
spec fn is_excerpt(phrase: [Syllable], sentence: [Syllable], from: Int) -> Bool {
  0 <= from <= sentence.size - phrase.size and every at in 0..phrase.size {
    phrase[at] == sentence[from + at]
      or (at == phrase.size - 1
        and phrase[at] == Syllable { ..sentence[from + at], ending: :clause })
  }
}

// Returns the whole of an ordinary sentence, and the juiciest stretch of a long one.
pub fn of(sentence: [Syllable]) -> List<Syllable> {
  proved require sentence.size > 0
  claim never panics
  claim is_raceable(result)
  claim if plain_length_ms(sentence) <= 5000 { result == sentence }
  claim plain_length_ms(result) >= min(plain_length_ms(sentence), 2500)
  claim any from in 0..sentence.size { is_excerpt(result, sentence, from) }

  if plain_length_ms(sentence) <= max_ms { return copy sentence }

  var best = sentence[..0], best_appeal = -1
  spec var best_from = 0
  for from in 0..sentence.size {
    invariant plain_length_ms(best) <= max_ms

    // The best so far is a real stretch of the sentence, which makes the result an excerpt.
    invariant 0 <= best_from <= sentence.size - best.size
      and best == sentence[best_from..best_from + best.size]
    invariant if best.size > 0 { plain_length_ms(best) >= max_ms / 2 }
    invariant if best.size == 0 { from == 0 and best_appeal == -1 }

    var ms = 0
    for to in from + 1..=sentence.size {
      invariant ms == plain_length_ms(sentence[from..to - 1]) and ms <= max_ms
      invariant plain_length_ms(best) <= max_ms
      invariant if best.size > 0 { plain_length_ms(best) >= max_ms / 2 }
      invariant if best.size == 0 { from == 0 and best_appeal == -1 and ms < max_ms / 2 }

      ms += delivery.plain_ms(sentence[to - 1])
      if ms > max_ms { break }
      if ms >= max_ms / 2 and appeal(sentence, from, to) > best_appeal {
        best = sentence[from..to]
        spec best_from = from
        best_appeal = appeal(sentence, from, to)
      }
    }
  }

  var gist = copy best
  edit last = gist[gist.size - 1]
  if not last.ends_clause() { last.ending = :clause }
  prove is_excerpt(gist, sentence, best_from)
  gist
}

// Clean breaks count for more than juice does.
fn appeal(sentence: [Syllable], from: Size, to: Size) -> Int {
  juice = sentence[from..to].sum(syllable => {
    if syllable.is_stressed { 1 + syllable.vowel.juice } else { 0 }
  })

  juice + cleanness(sentence, from) + cleanness(sentence, to)
}

fn cleanness(sentence: [Syllable], cut: Size) -> Int {
  if cut == 0 or sentence[cut - 1].ends_clause() { return 120 }
  if sentence[cut - 1].ends_word() { 100 } else { 0 }
}
