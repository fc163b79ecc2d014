// What a target's usable segments add up to, and the sums that both modes work out in the same way.
import math
import ./backgrounds { Background }
import ./bounds { Count }
import ./segments { LoggedCount }
import ./targets { Target }

// A sum of Poisson counts is a Poisson count, so a target's segments act as one long observation.
pub data Totals { counts: Count, background: Background, clear_seconds: F64? }

// Returns none if they add up to more than `max_counts`.
pub fn add_counts(logged: [LoggedCount], max_counts: Count) -> Count? {
  claim (result is none) == (logged.sum() > max_counts)
  claim if result is some(total) { total == logged.sum() }

  var total: Count = 0
  for counts in logged {
    if counts > max_counts - total { return none }
    total += counts
  }

  total
}

// Returns the live time that would collect as much light with no atmosphere, or none if no segment
// lets any through. That isn't the same as 0, which a tiny time and transmission can multiply to.
pub fn clear_seconds(target: Target) -> F64? {
  claim (result is not none) == target.usable.any(used => used.has_light())

  // No off-source second counts as exposure.
  claim if result is some(seconds) {
    identical(seconds, math.exact_sum(target.usable.filter_map(used => match used.measured {
      :staring(stare) => stare.seconds * stare.transmission
      :on(dwell, transmission) => dwell.seconds * transmission
      :off(_) => none
    })))
  }

  if not target.usable.any(used => used.has_light()) { return none }

  // Exact sums don't depend on the order of the segments.
  var light = List<F64>()
  for used in target.usable {
    match used.measured {
      :staring(stare) => light.push(stare.seconds * stare.transmission)
      :on(dwell, transmission) => light.push(dwell.seconds * transmission)
      :off(_) => {}
    }
  }

  math.exact_sum(light)
}
