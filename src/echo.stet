// What the walls of the canal give back to one ear.
import ./sound { Lowpass, samples_per_ms }

type Delay { samples: List<F64>, at: Size = 0 }

fn Delay.new(ms: F64) -> Delay {
  size = (ms * F64(samples_per_ms)).to_int(1, 1_000_000) else panic("a delay is out of range")
  Delay { samples: List.filled(size, 0.0) }
}

fn Delay.oldest(self) -> F64 { @samples[@at] }

fn Delay.push(edit self, sample: F64) {
  @samples[@at] = sample
  @at = (@at + 1) % @samples.size
}

// A path between two walls, which takes a little of the treble at each bounce.
type Bounce { delay: Delay, plaster: Lowpass, kept: F64 }

// Bounces make the tail, and `blurs` smear each of them so that it doesn't flutter.
pub type Walls { bounces: List<Bounce>, blurs: List<Delay> }

// The time for an echo to fall by 60 dB. A longer one would smear the rhythm.
const decay_ms = 1500.0

// Giving each ear its own `width` makes the echoes sound wide.
pub fn Walls.new(width: F64) -> Walls {
  Walls {
    bounces: [43.1, 53.9, 61.7, 73.3, 89.9, 107.3].map(ms => Bounce {
      delay: Delay(ms * width),
      plaster: Lowpass(3200.0),
      kept: 0.001.pow(ms * width / decay_ms),
    }),
    blurs: [3.7, 8.3, 13.1].map(ms => Delay(ms * width)),
  }
}

pub fn Walls.pass(edit self, sample: F64) -> F64 {
  var echo = 0.0
  for edit bounce in @bounces {
    returned = bounce.plaster.pass(bounce.delay.oldest())
    bounce.delay.push(sample + bounce.kept * returned)
    echo += 0.085 * returned
  }

  for edit blur in @blurs {
    held = blur.oldest()
    entering = echo + 0.6 * held
    blur.push(entering)
    echo = held - 0.6 * entering
  }

  echo
}
