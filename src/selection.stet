// The rule for choosing segments, which goes by altitude and instrument health alone.
import ./segments { Exclusion, Kilometers }

// The instrument's health, with the altitude. That may be unknown if the health is bad.
pub type Conditions = good(Kilometers) | bad(Kilometers?)

// This is the whole rule for choosing segments, and it isn't given what they measured.
pub fn exclusion(conditions: Conditions, min_km: Kilometers) -> Exclusion? {
  claim (result is none) == (conditions is :good(km) and km >= min_km)

  match conditions {
    :good(km) if km >= min_km => none
    :good(_) => :too_low
    :bad(some(km)) if km < min_km => :low_and_unhealthy
    :bad(_) => :unhealthy
  }
}
