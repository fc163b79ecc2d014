// Adds up a staring telescope's segments on a target, whose background is known.
import math
import ./bounds { Count, OutOfRange, max_photons }
import ./segments { Measurements, Reading }
import ./strengths { Expected }
import ./sums { Totals, add_counts, clear_seconds }
import ./targets { Target }

fn stares_at(target: Target) -> List<Measurements> {
  claim if target.usable.all(used => used.measured is :staring(_)) {
    identical(result.map(stare => Reading.staring(stare)), target.usable.map(used => used.measured))
  }

  target.usable.filter_map(used => if used.measured is :staring(stare) { stare } else { none })
}

pub type Stares {
  pub readonly counts: Count,
  pub readonly background: Expected,
  clear_seconds: F64?,
}

pub fn Stares.new(target: Target) -> Stares {
  spec all_counts = stares_at(target).sum(stare => stare.counts)
  spec all_background = math.exact_sum(stares_at(target).map(stare => stare.background))
  claim succeeds == (all_counts <= 1_000_000 and 0.0 <= all_background <= 1e6)
  claim if succeeds { result.counts == all_counts }
  claim if succeeds { identical(result.background, all_background) }
  claim if succeeds { identical(result.clear_seconds, clear_seconds(target)) }

  stares = stares_at(target)
  counts =
    add_counts(stares.map(stare => stare.counts), max_photons) else fail OutOfRange.staring_photons
  background = Expected.of(math.exact_sum(stares.map(stare => stare.background)))
    else fail OutOfRange.staring_photons
  Stares { counts, background, clear_seconds: clear_seconds(target) }
}

pub fn Stares.totals(self) -> Totals {
  claim result.counts == @counts and identical(result.clear_seconds, @clear_seconds)
  claim result.background is :known(photons) and identical(photons, @background)

  Totals { counts: @counts, background: :known(@background), clear_seconds: @clear_seconds }
}
