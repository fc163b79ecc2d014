// Finds the signal that fits a count best over a measured background. No formula gives it there, so
// it's found by trying the tested strengths.
import ./backgrounds { OffSource }
import ./libm { Libm }
import ./strengths { Signal, next_tested }

// The tested strength that gives a count its greatest chance. Chances are logarithms here, since a
// count far below the background still needs a rank when its chance is too small for a float.
pub data Fit { signal: Signal, log_chance: F64 }

// Returns the next count's best fit, given that of each count from 0 up to it.
//
// As the signal grows, a count's chance rises to one peak and then falls. That peak is never at a
// weaker signal than the previous count's, so the climb starts there. It's up to 200 tested
// strengths further on, and long strides save most of the calls to the C code.
pub fn next_fit(off: OffSource, earlier: [Fit]) -> Fit {
  count = earlier.size
  var signal: Signal = earlier.last()?.signal else 0
  for stride in [64, 16, 4, 1] {
    while is_rising(off, ahead(off, signal, stride - 1), count) {
      signal = ahead(off, signal, stride)
    }
  }

  Fit { signal, log_chance: log_chance(off, signal, count) }
}

// Whether the count is likelier at the next tested strength than at this one.
fn is_rising(off: OffSource, signal: Signal, count: Size) -> Bool {
  log_chance(off, ahead(off, signal, 1), count) > log_chance(off, signal, count)
}

fn ahead(off: OffSource, start: Signal, steps: Int) -> Signal {
  var signal = start
  for _ in 0..steps { signal = next_tested(signal, off.expected) }
  signal
}

fn log_chance(off: OffSource, signal: Signal, count: Size) -> F64 {
  Libm.log_measured(F64(signal), off.counts, off.ratio, count, 1)[0]
}
