// An observing segment, as the rest of the program sees it once the log has been read.
import csv
import ./names { Name }

pub type Kilometers = F64 where it.is_finite(), "has to be a number"
type Amount = F64 where 0.0 <= it <= F64.max_value(), "has to be 0 or more"
type Seconds = F64 where 0.0 < it <= F64.max_value(), "has to be above 0"
pub type Share = F64 where 0.0 <= it <= 1.0, "has to be from 0 to 1"

// This has no upper bound, since too many photons are refused by their target's total and its name,
// and not by a line.
pub type LoggedCount = Int where it >= 0, "has to be a whole number, 0 or more"

// A staring telescope stays on the target, and the file gives its background. A nodding one
// measures the background on blank sky, and the file says where it pointed.
pub type Mode = staring | nodding

pub data Measurements {
  seconds: Seconds,  // live time on the target
  counts: LoggedCount,
  background: Amount,   // photons expected in this segment with no source
  transmission: Share,  // of the source's light, through the atmosphere
}

// A nodding telescope's stay on the source, or off it.
pub data Dwell { altitude_km: Kilometers, seconds: Seconds, counts: LoggedCount }

pub Measurements is csv.Csv
pub Dwell is csv.Csv

pub type Reading = staring(Measurements) | on(Dwell, transmission: Share) | off(Dwell)

// This is none off source, where there's no light to collect.
pub fn Reading.transmission(self) -> Share? {
  match self {
    :staring(measured) => measured.transmission
    :on(_, transmission) => transmission
    :off(_) => none
  }
}

pub table Exclusion | reason: Str {
  too_low           | "too low"
  unhealthy         | "bad instrument health"
  low_and_unhealthy | "too low, and bad instrument health"
}

// A segment that's left out has no measurements, so none can reach a limit or the report.
pub type Status = usable(Reading) | left_out(Exclusion)

// Its names have one spelling each, and its target is the one that any alias gives it.
pub data Segment {
  target: Name,
  logged_as: Text? = none,  // what the row calls its target, if that's an alias's OTHER
  name: Name,
  status: Status,
}
