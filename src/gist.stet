// The part of a sentence that the neighbors pass on.
import ./delivery
import ./syllables { Syllable }

// If a phrase took longer to say, a minute would hold too few retellings to reach an opera.
const max_ms = 5000

// Returns the whole of an ordinary sentence, and the juiciest stretch of a long one.
pub fn of(sentence: [Syllable]) -> List<Syllable> {
  if sentence.sum(syllable => delivery.plain_ms(syllable)) <= max_ms { return copy sentence }

  var best = sentence[..0], best_appeal = -1
  for from in 0..sentence.size {
    var ms = 0
    for to in from + 1..=sentence.size {
      ms += delivery.plain_ms(sentence[to - 1])
      if ms > max_ms { break }
      if ms >= max_ms / 2 and appeal(sentence, from, to) > best_appeal {
        best = sentence[from..to]
        best_appeal = appeal(sentence, from, to)
      }
    }
  }

  var gist = copy best
  edit last = gist[gist.size - 1]
  if not last.ends_clause() { last.ending = :clause }
  gist
}

// Clean breaks count for more than juice does.
fn appeal(sentence: [Syllable], from: Size, to: Size) -> Int {
  juice = sentence[from..to].sum(syllable => {
    if syllable.is_stressed { 1 + syllable.vowel.juice } else { 0 }
  })

  juice + cleanness(sentence, from) + cleanness(sentence, to)
}

fn cleanness(sentence: [Syllable], cut: Size) -> Int {
  if cut == 0 or sentence[cut - 1].ends_clause() { return 120 }
  if sentence[cut - 1].ends_word() { 100 } else { 0 }
}
