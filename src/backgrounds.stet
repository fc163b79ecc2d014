// The photons that would be counted with no source. Their mean is either known, because the log
// gives it, or measured on blank sky.
import ./bounds { Count, max_on_source, max_time_ratio }
import ./strengths { Expected, whole_part }

pub type Background = known(Expected) | measured(OffSource)

pub fn Background.expected(self) -> Expected {
  match self {
    :known(photons) => photons
    :measured(off) => off.expected
  }
}

// The seconds on source over the seconds off.
pub type TimeRatio = F64 where 0.0 <= it <= max_time_ratio
pub type ScaledCount = F64 where 0.0 <= it <= F64(max_on_source)

pub data OffSource {
  counts: Count,
  ratio: TimeRatio,
  expected: ScaledCount,  // counts × ratio, worked out before the ratio was rounded to a float
}

// The true mean is a little above `expected`, since a count of 0 doesn't show that the sky is dark.
pub fn OffSource.mean(self, signal: F64) -> F64 { signal + F64(@counts + 1) * @ratio }

// By Bernstein's inequality, less than 1e-9 of the probability lies further than this from the mean
// on each side. A short time off source makes the upper tail long.
pub fn OffSource.spread(self, signal: F64) -> F64 {
  variance = signal + F64(@counts + 1) * @ratio * (1.0 + @ratio)
  6.5 * variance.sqrt() + 14.0 + 21.0 * @ratio
}

// The highest count on source that isn't vanishingly rare with this signal.
pub fn OffSource.last_listed(self, signal: F64) -> Int {
  whole_part(@mean(signal) + @spread(signal))
}
