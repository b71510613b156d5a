// What makes one voice sound unlike another.

// - size: scales the mouth's resonances, so a lower number is a bigger head
// - openness: the share of each cycle that the vocal folds are open. Less is more of a buzz
// - edge: the frequency above which the buzz is dulled, in Hz
// - air: how much breath leaks through
// - rasp: how much weaker half of the pulses are
// - quaver: how far the pitch shakes even in speech, in semitones
// - wobble: the rate of that shake and of the vibrato, in Hz
// - damping: scales how wide the resonances are
// - twang: how much of a singer's ring it has even in speech
pub table Timbre | size: F64 | openness: F64 | edge: F64 | air: F64 | rasp: F64 | quaver: F64
    | wobble: F64 | damping: F64 | twang: F64 {
  plain      | 1.0  | 0.6  | 3000.0 | 0.08 | 0.0  | 0.0  | 5.5 | 1.0  | 0.0
  reedy      | 1.1  | 0.28 | 9000.0 | 0.02 | 0.0  | 0.0  | 6.4 | 0.8  | 0.8
  booming    | 0.86 | 0.62 | 1500.0 | 0.02 | 0.0  | 0.0  | 4.8 | 0.85 | 0.0
  breathless | 1.04 | 0.85 | 1400.0 | 0.75 | 0.0  | 0.0  | 6.0 | 1.5  | 0.0
  ancient    | 0.97 | 0.5  | 2600.0 | 0.25 | 0.2  | 0.85 | 6.8 | 1.2  | 0.2
  gravelly   | 0.92 | 0.4  | 4000.0 | 0.18 | 0.6  | 0.0  | 5.0 | 1.1  | 0.1
  nasal      | 1.06 | 0.36 | 6000.0 | 0.04 | 0.0  | 0.0  | 5.8 | 2.2  | 0.5
  hooting    | 0.95 | 0.92 | 700.0  | 0.05 | 0.0  | 0.0  | 5.2 | 0.9  | 0.0
  brassy     | 1.0  | 0.45 | 7000.0 | 0.03 | 0.06 | 0.0  | 5.6 | 0.7  | 0.3
  tearful    | 1.08 | 0.72 | 2200.0 | 0.2  | 0.0  | 0.5  | 4.4 | 1.0  | 0.0
  tiny       | 1.2  | 0.7  | 2500.0 | 0.15 | 0.0  | 0.15 | 7.0 | 1.1  | 0.15
}

// `size` is as for a timbre, and `tonic` is the pitch that the register's high notes rise from.
pub table Register | size: F64 | tonic: Int {
  low              | 1.0       | 48
  high             | 1.17      | 60
}

// `pitch` is the one that it speaks at, which leaves room below the high notes.
pub data Throat { timbre: Timbre, register: Register, pitch: Int }
  where register.tonic - 9 <= pitch < register.tonic

pub fn Throat.size(self) -> F64 { @timbre.size * @register.size }
