// Sample inputs that several modules' tests share.
import ./backgrounds { OffSource, TimeRatio }
import ./bounds { Count }

pub const header = "target,segment,altitude_km,health,seconds,counts,background,transmission\n"

pub const nodding_header =
  "target,segment,pointing,altitude_km,health,seconds,counts,transmission\n"

// A usable segment, for a file with `header`.
pub const sample_row = "A,s1,38,good,600,7,4,0.8"

pub fn off_source(counts: Count, ratio: TimeRatio) -> OffSource {
  OffSource { counts, ratio, expected: F64(counts) * ratio }
}
