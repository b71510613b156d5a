// The sounds that a neighbor makes besides the rumor.
import random { Rng }
import ./races
import ./sound { blend }
import ./syllables { Vowel }
import ./throats { Throat }
import ./voice { Gesture }

pub const gasp_ms = 270

// A sharp breath in. As `shock` goes from 0 to 1, more and more of a squeak gets into it.
pub fn gasp(throat: Throat, shock: F64, loudness: F64, edit rng: Rng) -> List<Gesture> {
  vowel = [Vowel.ah, Vowel.a, Vowel.aw, Vowel.uh][rng.below(4)]
  intake = Gesture {
    ms: 90,
    mouth: Vowel.uh.mouth,
    pitch: F64(throat.pitch) + blend(6.0, 11.0, shock),
    loudness: 0.12 * loudness,
    swell: 3.0,
    voicing: 0.0,
  }

  catching = Gesture {
    ms: gasp_ms - intake.ms,
    mouth: vowel.mouth,
    pitch: intake.pitch,
    slide: blend(4.0, 9.0, shock),
    loudness: 0.4 * loudness,
    swell: 1.9,
    voicing: blend(0.1, 0.35, shock),
  }

  [intake, catching]
}

// A shriek that tumbles down in barks, a whoop for air, and a second tumble that runs out of
// breath.
pub fn cackle(throat: Throat, loudness: F64, edit rng: Rng) -> List<Gesture> {
  // It has died away in the time that the race sets aside for it.
  claim result.sum(gesture => gesture.ms) + voice.release_ms <= races.cackle_ms

  top = F64(throat.register.tonic + 19)
  shriek = Gesture { ms: 260, mouth: Vowel.a.mouth, pitch: top - 7.0, slide: 8.0, loudness }
  whoop = Gesture { ..shriek, mouth: Vowel.ih.mouth, loudness: 0.4 * loudness, voicing: 0.25 }
  var gestures: List<Gesture> = [shriek]
  gestures.append(barks(8, :a, top, loudness, edit rng))
  gestures.push(whoop)
  gestures.append(barks(6, :eh, top - 3.0, 0.85 * loudness, edit rng))
  gestures
}

// Each "ha" is a little lower, slower and weaker than the last.
fn barks(count: Size, vowel: Vowel, pitch: F64, loudness: F64, edit rng: Rng) -> List<Gesture> {
  claim 2 * result.sum(gesture => gesture.ms) <= count * (283 + 5 * count)

  var gestures = List<Gesture>()
  for at in 0..count {
    invariant 2 * gestures.sum(gesture => gesture.ms) <= at * (283 + 5 * at)

    bark = Gesture {
      ms: 75,
      mouth: vowel.mouth,
      pitch: pitch - 1.3 * F64(at) + rng.float(),
      slide: -3.5,
      loudness: loudness * (1.0 - 0.06 * F64(at)),
      swell: 0.6,
    }

    puff_ms = 60 + 5 * at + rng.below(10)
    gestures.push(Gesture {
      ..bark,
      ms: puff_ms,
      slide: 0.0,
      loudness: 0.12 * loudness,
      voicing: 0.0,
    })

    gestures.push(bark)
  }

  gestures
}
