// Decides whether a target gets limits, and finds them if so.
import ./acceptance { Confidence }
import ./limits { Limits }
import ./nodding { Nods, Shortfall }
import ./segments { Kilometers, Mode }
import ./staring { Stares }
import ./sums { Totals }
import ./targets { Target }

// Everything that the user chooses. None of it comes from the counts.
pub data Method { min_altitude_km: Kilometers, area_cm2: F64, confidence: Confidence, mode: Mode }

// A target's usable segments, added up in the flight's mode.
pub type Tally = staring(Stares) | nodding(Nods)

pub type Outcome =
  | nothing_usable
  | too_little_time(Nods, Shortfall)
  | no_light(Tally)
  | limits(Tally, Limits)

// Fails if the target is out of range.
pub fn Outcome.find(target: Target, method: Method) -> Outcome {
  // Limits are found from this target's totals, and with the user's area and confidence.
  claim before Limits.find(totals, area_cm2, confidence) {
    is_total_of(totals, target, method.mode)
      and identical(area_cm2, method.area_cm2)
      and confidence == method.confidence
  }

  // A target with enough time only goes without a limit if no usable segment let light through.
  claim if succeeds
      and has_enough_time(target, method.mode)
      and target.usable.any(segment => segment.has_light()) {
    Limits.find returned some(_)
  }

  // Every target with enough time is tried, and its outcome has the limits that are found.
  claim if succeeds and has_enough_time(target, method.mode) { Limits.find returned _ }
  claim if succeeds {
    every Limits.find returned answer {
      if answer is some(found) { result is :limits(_, own) and identical(own, found) }
    }
  }

  if target.usable.is_empty() { return :nothing_usable }

  tally: Tally = match method.mode {
    :staring => :staring(Stares.new(target))
    :nodding => :nodding(Nods.new(target))
  }

  totals = match tally {
    :staring(stares) => stares.totals()
    :nodding(nods) => {
      if nods.shortfall() is some(why) { return :too_little_time(nods, why) }
      nods.totals()
    }
  }

  found = Limits.find(totals, method.area_cm2, method.confidence) else return :no_light(tally)
  :limits(tally, found)
}

spec fn is_total_of(totals: Totals, target: Target, mode: Mode) -> Bool {
  match mode {
    :staring => Stares.new(target) returns stares and identical(totals, stares.totals())
    :nodding => Nods.new(target) returns nods
      and nods.shortfall() is none
      and nods.totals() returns own
      and identical(totals, own)
  }
}

spec fn has_enough_time(target: Target, mode: Mode) -> Bool {
  target.usable.size > 0
    and (mode == :staring or (Nods.new(target) returns nods and nods.shortfall() is none))
}
