import ./cast
import ./ears
import ./syllables { Vowel }
import ./voice { Gesture }

// Returns what each ear hears of a call that lasts from 0.4 s to 1.2 s, across two block edges.
fn hear_call(side: Side?) -> (List<F64>, List<F64>) {
  call = Gesture { ms: 800, mouth: Vowel.ah.mouth, pitch: 55.0, loudness: 0.1, slide: 4.0 }
  cue = Cue { at_ms: 400, place: Place { side, echo: 1.0 }, source: :voice(cast.passerby, [call]) }
  var frames = List<Stereo>()
  play([cue], 3210, 1, block => frames.extend(block))
  expect frames.size == 3210 * 24
  (frames.map(frame => frame.left), frames.map(frame => frame.right))
}

fn level(clip: [F64], from_ms: Int, to_ms: Int) -> F64 {
  ears.level(ears.between(clip, from_ms, to_ms))
}

test "each bank is in its own ear" {
  side = each(Side.all)
  (left, right) = hear_call(side)
  (near, far) = if side is :left { (left, right) } else { (right, left) }
  expect level(near, 400, 1200) > 4.0 * level(far, 400, 1200)
}

test "a cue sounds from its time to its end, and its echo dies away" {
  (left, _) = hear_call(:left)
  expect level(left, 0, 400) < 0.01
  expect every ms in 9..24 { level(left, ms * 50, ms * 50 + 50) > 0.05 }
  expect 0.01 < level(left, 1280, 1380) < 0.05
  expect level(left, 2700, 3200) < 0.01
}
