// Plays cues into a stereo mix, a stretch at a time.
import random { Rng }
import ./banks { Side }
import ./echo { Walls }
import ./props
import ./score { Cue, Place, Source }
import ./sound { Stereo, samples_per_ms }
import ./voice

const block_ms = 500

// A cue that has started. `start` counts samples from the beginning of the file.
type Playing { start: Int, place: Place, clip: List<F64> }

// A little of each bank reaches the far ear, since none at all is tiring in headphones.
table pan(side: Side?) -> Stereo {
  some(:left)  => Stereo { left: 1.0, right: 0.14 }
  some(:right) => Stereo { left: 0.14, right: 1.0 }
  none         => Stereo { left: 0.75, right: 0.75 }
}

// Passes `length_ms` of sound to `add`, in blocks. The cues are in the order that they start.
pub fn play<E>(cues: [Cue], length_ms: Size, seed: u64, add: fn([Stereo]) fails E) uses nothing {
  var rng = random.new(seed), playing = List<Playing>(), next = 0
  var left_walls = Walls(1.0), right_walls = Walls(1.13)
  spec var frames_added = 0
  for from_ms in 0..length_ms by block_ms {
    invariant frames_added == min(from_ms, length_ms) * samples_per_ms

    to_ms = min(from_ms + block_ms, length_ms)
    while cues.get(next) is some(cue) and cue.at_ms < to_ms {
      clip = record(cue.source, edit rng)
      playing.push(Playing { start: cue.at_ms * samples_per_ms, place: cue.place, clip })
      next += 1
    }

    var block = List<Stereo>()
    for now in from_ms * samples_per_ms..to_ms * samples_per_ms {
      (direct, to_walls) = mix(playing, now)
      block.push(Stereo {
        left: direct.left + left_walls.pass(to_walls.left),
        right: direct.right + right_walls.pass(to_walls.right),
      })
    }

    add(block)
    spec frames_added += block.size
    playing.retain(sound => sound.start + sound.clip.size > to_ms * samples_per_ms)
  }

  finish(proof_only(frames_added), length_ms)
}

// The WAV's header has already promised this many frames.
fn finish(frames_added: ProofOnly<Int>, length_ms: Size) {
  proved require frames_added == length_ms * samples_per_ms
}

fn record(source: Source, edit rng: Rng) -> List<F64> {
  match source {
    :voice(throat, gestures) => voice.utter(throat, gestures, edit rng)
    :shutter(loudness) => props.shutter(loudness, edit rng)
    :lap(loudness) => props.lap(loudness, edit rng)
  }
}

// Returns what reaches the ears directly at one instant, and what reaches the walls.
fn mix(playing: [Playing], now: Int) -> (Stereo, Stereo) {
  var direct = Stereo {}, to_walls = Stereo {}
  for sound in playing {
    sample = sound.clip.get(now - sound.start) else continue
    gains = pan(sound.place.side)
    direct.left += sample * gains.left
    direct.right += sample * gains.right

    // An echo spreads further across than the sound itself does.
    to_walls.left += sample * sound.place.echo * gains.left.sqrt()
    to_walls.right += sample * sound.place.echo * gains.right.sqrt()
  }

  (direct, to_walls)
}
