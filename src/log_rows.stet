// Reads one row of a log. Its segment is chosen or left out before what it measured is read.
import csv
import ./names { Name }
import ./segments { Dwell, Kilometers, Measurements, Mode, Reading, Share, Status }
import ./selection { Conditions, exclusion }
import ./sheets { trimmed }

// No balloon flies higher, so a larger altitude is a slip, such as one in metres.
const max_altitude_km = 60.0

// One line of the log. Its names are as they were typed, and it has met no alias yet.
pub data Row { line: Int, typed_target: Name, typed_name: Name, status: Status }

pub type Health = good | bad
pub type Pointing = on | off

// A row is read in parts, since only its Entry always has to be valid.
data Entry { target: Name, segment: Name, health: Health }
data Altitude { altitude_km: Kilometers }
data NoddingPointing { pointing: Pointing }
data Light { transmission: Share }

// A staring telescope's file needn't have this column, and may put any text in it.
data StaringPointing { pointing: Text? }

Entry is csv.Csv
Altitude is csv.Csv
NoddingPointing is csv.Csv
Light is csv.Csv
StaringPointing is csv.Csv

// Mistakes that leave each cell valid, but would give wrong limits.
pub type Slip = too_high(line: Int) | off_source(line: Int)

Slip is Shown {
  fn text(self) -> LogLine {
    match self {
      :too_high(line) => "altitude_km: has to be at most {max_altitude_km} km, on line {line}"
      :off_source(line) => "pointing: is off, which needs --measure-background, on line {line}"
    }
  }
}

pub fn read_row(reader: csv.LineReader, min_km: Kilometers, mode: Mode) -> Row {
  // The rule is asked about this row's own health and altitude.
  claim before exclusion(conditions, _) {
    last csv.LineReader.decode<Entry> returned entry and match conditions {
      :good(km) => entry.health == :good and is_altitude_read(km)
      :bad(some(km)) => entry.health == :bad and is_altitude_read(km)
      :bad(none) => entry.health == :bad and csv.LineReader.decode<Altitude> failed _
    }
  }

  // It's judged by the minimum altitude that was given, and read in the mode that was.
  claim before exclusion(_, minimum) { identical(minimum, min_km) }
  claim before read_measurements(_, its_mode) { its_mode == mode }

  // What a left-out segment measured isn't even parsed, so it can't refuse the file.
  claim before csv.LineReader.decode<Measurements>(_, _) { last exclusion returned none }
  claim before csv.LineReader.decode<NoddingPointing>(_, _) { last exclusion returned none }
  claim before csv.LineReader.decode<Dwell>(_, _) { last exclusion returned none }
  claim before csv.LineReader.decode<Light>(_, _) { last exclusion returned none }
  claim before csv.LineReader.decode<StaringPointing>(_, _) { last exclusion returned none }
  claim if exclusion returned some(_) { succeeds }

  // Only the rule leaves a segment out, and any other has the measurements that were read.
  claim if succeeds {
    last exclusion returned verdict and match result.status {
      :left_out(why) => verdict == why
      :usable(measured) =>
        verdict is none and last read_measurements returned decoded and identical(measured, decoded)
    }
  }

  // A segment is only used at an altitude that passes the cut, and that a balloon can reach.
  claim if succeeds and result.status is :usable(_) {
    last csv.LineReader.decode<Altitude> returned logged and min_km <= logged.altitude_km <= 60.0
  }

  entry = reader.decode<Entry>(trimmed)
  conditions: Conditions = match entry.health {
    :good => :good(reader.decode<Altitude>(trimmed).altitude_km)
    :bad => :bad(some(reader.decode<Altitude>(trimmed).altitude_km) catch _ { none })
  }

  if conditions is :good(km) and km > max_altitude_km { fail Slip.too_high(reader.line) }

  status: Status = match exclusion(conditions, min_km) {
    none => :usable(read_measurements(reader, mode))
    some(why) => :left_out(why)
  }

  Row { line: reader.line, typed_target: entry.target, typed_name: entry.segment, status }
}

fn read_measurements(reader: csv.LineReader, mode: Mode) -> Reading {
  claim if succeeds { (result is :staring(_)) == (mode == :staring) }
  claim if succeeds {
    match result {
      :staring(measured) =>
        last csv.LineReader.decode<Measurements> returned decoded and identical(measured, decoded)
      :on(dwell, transmission) => is_dwell_read(:on, dwell)
        and last csv.LineReader.decode<Light> returned light
        and identical(transmission, light.transmission)
      :off(dwell) => is_dwell_read(:off, dwell) and csv.LineReader.decode<Light> never called
    }
  }

  // Blank sky is never taken for a stare at the target.
  claim if succeeds and result is :staring(_) {
    last csv.LineReader.decode<StaringPointing> returned cell and cell.pointing != "off"
  }

  if mode == :staring {
    cell =
      reader.decode<StaringPointing>(csv.RecordOptions { ..trimmed, allow_missing: ["pointing"] })
    if cell.pointing == "off" { fail Slip.off_source(reader.line) }
    return :staring(reader.decode<Measurements>(trimmed))
  }

  cell = reader.decode<NoddingPointing>(trimmed)
  dwell = reader.decode<Dwell>(trimmed)
  match cell.pointing {
    :on => :on(dwell, reader.decode<Light>(trimmed).transmission)
    :off => :off(dwell)
  }
}

spec fn is_dwell_read(pointing: Pointing, dwell: Dwell) -> Bool {
  last csv.LineReader.decode<NoddingPointing> returned cell
    and cell.pointing == pointing
    and last csv.LineReader.decode<Dwell> returned decoded
    and identical(decoded, dwell)
}

spec fn is_altitude_read(km: Kilometers) -> Bool {
  last csv.LineReader.decode<Altitude> returned decoded and identical(decoded.altitude_km, km)
}
