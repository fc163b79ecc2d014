// Ranks counts over a measured background. No formula gives the signal that fits a count best
// there, so it's found by trying the tested strengths.
import ./backgrounds { OffSource }
import ./libm { Libm }
import ./strengths { Hypothesis, Signal, next_tested }

// The tested strength that gives a count its greatest chance. Chances are logarithms here, since a
// count far below the background still needs a rank when its chance is too small for a float.
data Fit { signal: Signal, log_chance: F64 }

// The best fit of each count from 0 up. More are found as they're needed.
pub type BestFits { pub readonly off: OffSource, fits: List<Fit> }

pub fn BestFits.new(off: OffSource) -> BestFits { BestFits { off, fits: [] } }

pub type Ranks {
  pub readonly signal: Signal,
  pub readonly off: OffSource,
  pub readonly by_count: List<F64>,  // the logarithm of each likelihood ratio, from a count of 0
  pub readonly start: Size,          // the lowest count that a stronger signal would fit better
}

// Ranks every count that isn't too high to be listed at this strength.
pub fn BestFits.ranks(edit self, signal: Signal) -> Ranks {
  claim identical(@off, old @off)
  claim result.signal == signal and identical(result.off, @off)

  // A count ranks by its chance at this strength, over its chance at its best fit.
  claim last Libm.log_measured(asked_signal, off_counts, ratio, first, _) returned logs
    and identical(asked_signal, F64(signal))
    and off_counts == @off.counts
    and identical(ratio, @off.ratio)
    and first == 0
    and result.by_count.size == logs.size <= @fits.size
    and every count, rank in result.by_count {
      identical(rank, logs[count] - @fits[count].log_chance)
    }

  size = @off.last_listed(F64(signal)) + 1
  while @fits.size < size { @fits.push(@next_fit()) }
  logs = Libm.log_measured(F64(signal), @off.counts, @off.ratio, 0, size)
  Ranks {
    signal,
    off: @off,
    by_count: List.filled_by(size, count => logs[count] - @fits[count].log_chance),
    start: @fits.partition_point(fit => fit.signal <= signal),
  }
}

// As the signal grows, a count's chance rises to one peak and then falls. That peak is never at a
// weaker signal than the previous count's, so the climb starts there. It's up to 200 tested
// strengths further on, and long strides save most of the calls to the C code.
fn BestFits.next_fit(self) -> Fit {
  count = @fits.size
  var signal: Signal = @fits.last()?.signal else 0
  for stride in [64, 16, 4, 1] {
    while @is_rising(@ahead(signal, stride - 1), count) { signal = @ahead(signal, stride) }
  }

  Fit { signal, log_chance: @log_chance(signal, count) }
}

// Whether the count is likelier at the next tested strength than at this one.
fn BestFits.is_rising(self, signal: Signal, count: Size) -> Bool {
  @log_chance(@ahead(signal, 1), count) > @log_chance(signal, count)
}

fn BestFits.ahead(self, signal: Signal, steps: Int) -> Signal {
  var hypothesis = Hypothesis { signal, background: @off.expected }
  for _ in 0..steps { hypothesis = next_tested(hypothesis) }
  hypothesis.signal
}

fn BestFits.log_chance(self, signal: Signal, count: Size) -> F64 {
  Libm.log_measured(F64(signal), @off.counts, @off.ratio, count, 1)[0]
}
