// Sample inputs that several modules' tests share.
import ./backgrounds { OffSource, TimeRatio }
import ./bounds { Count }

pub const header = "target,segment,altitude_km,health,seconds,counts,background,transmission\n"

pub const nodding_header =
  "target,segment,pointing,altitude_km,health,seconds,counts,transmission\n"

// A file with these columns can be read in either mode.
pub const pointing_header = "pointing,{header}"

// A usable segment, for a file with `header`.
pub const sample_row = "A,s1,38,good,600,7,4,0.8"

// Each of these has one missing or invalid measurement, in the column that's named beside it.
pub const faulty_measurements: List<(Text, Text)> = [
  (",7,4,0.8", "seconds"),
  ("0,7,4,0.8", "seconds"),
  ("600,,4,0.8", "counts"),
  ("600,-999,4,0.8", "counts"),
  ("600,7,,0.8", "background"),
  ("600,7,NaN,0.8", "background"),
  ("600,7,4,", "transmission"),
  ("600,7,4,n/a", "transmission"),
]

pub const unknown_altitudes: List<Text> = ["", "no fix", "20 km", "NaN", "inf", "-inf", "-1e999"]

pub fn off_source(counts: Count, ratio: TimeRatio) -> OffSource {
  OffSource { counts, ratio, expected: F64(counts) * ratio }
}
