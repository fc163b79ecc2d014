import ./backgrounds { OffSource, TimeRatio }
import ./bounds { Count }

pub fn off_source(counts: Count, ratio: TimeRatio) -> OffSource {
  OffSource { counts, ratio, expected: F64(counts) * ratio }
}
