// Reads a flight's observing segments from CSV, and chooses the usable ones.
import csv
import ./aliases { Aliases }
import ./columns { check_columns }
import ./names { Name, as_seen }
import ./sheets { Sheet, trimmed }

// No balloon flies higher, so a larger altitude is a slip, such as one in metres.
const max_altitude_km = 60.0

type Health = good | bad
type Pointing = on | off

pub type Kilometers = F64 where it.is_finite(), "has to be a number"
type Amount = F64 where 0.0 <= it <= F64.max_value(), "has to be 0 or more"
type Seconds = F64 where 0.0 < it <= F64.max_value(), "has to be above 0"
type Share = F64 where 0.0 <= it <= 1.0, "has to be from 0 to 1"

// This has no upper bound, since too many photons are refused by their target's total and its name,
// and not by a line.
pub type LoggedCount = Int where it >= 0, "has to be a whole number, 0 or more"

// A staring telescope stays on the target, and the file gives its background. A nodding one
// measures the background on blank sky, and the file says where it pointed.
pub type Mode = staring | nodding

pub data Measurements {
  seconds: Seconds,  // live time on the target
  counts: LoggedCount,
  background: Amount,   // photons expected in this segment with no source
  transmission: Share,  // of the source's light, through the atmosphere
}

// A nodding telescope's stay on the source, or off it.
pub data Dwell { altitude_km: Kilometers, seconds: Seconds, counts: LoggedCount }

pub type Reading = staring(Measurements) | on(Dwell, transmission: Share) | off(Dwell)

// This is none off source, where there's no light to collect.
pub fn Reading.transmission(self) -> Share? {
  match self {
    :staring(measured) => measured.transmission
    :on(_, transmission) => transmission
    :off(_) => none
  }
}

pub table Exclusion | reason: Str {
  too_low           | "too low"
  unhealthy         | "bad instrument health"
  low_and_unhealthy | "too low, and bad instrument health"
}

// A segment that's left out has no measurements, so none can reach a limit or the report.
pub type Status = usable(Reading) | left_out(Exclusion)

// Its names have one spelling each, and its target is the one that any alias gives it.
pub data Segment {
  target: Name,
  logged_as: Text? = none,  // what the row calls its target, if that's an alias's OTHER
  name: Name,
  status: Status,
}

// One line of the log. Its names are as they were typed, and it has met no alias yet.
data Row { line: Int, typed_target: Name, typed_name: Name, status: Status }

// A row is read in parts, since only its Entry always has to be valid.
data Entry { target: Name, segment: Name, health: Health }
data Altitude { altitude_km: Kilometers }
data NoddingPointing { pointing: Pointing }
data Light { transmission: Share }

// A staring telescope's file needn't have this column, and may put any text in it.
data StaringPointing { pointing: Text? }

Entry is csv.Csv
Altitude is csv.Csv
Measurements is csv.Csv
NoddingPointing is csv.Csv
Dwell is csv.Csv
Light is csv.Csv
StaringPointing is csv.Csv

pub type Problem =
  | no_segments
  | repeated(line: Int, earlier_line: Int)
  | too_high(line: Int)
  | off_source(line: Int)

Problem is Shown {
  fn text(self) -> LogLine {
    match self {
      :no_segments => "there are no segments"
      :repeated(line, earlier_line) => "line {line} repeats the segment on line {earlier_line}"
      :too_high(line) => "altitude_km: has to be at most {max_altitude_km} km, on line {line}"
      :off_source(line) => "pointing: is off, which needs --measure-background, on line {line}"
    }
  }
}

// A segment that's listed twice is refused, even under two of its target's names, since its photons
// would be counted twice.
pub fn parse(text: Str, min_km: Kilometers, mode: Mode, aliases: Aliases) -> List<Segment> {
  claim if succeeds { result.size > 0 }
  claim if succeeds {
    every i in 0..result.size {
      every j in 0..i {
        result[i].target != result[j].target or result[i].name != result[j].name
      }
    }
  }

  // Every row that's read is kept, whatever it counted, and nothing but its names is changed.
  claim if succeeds {
    last read_rows returned rows
      and result.size == rows.size
      and every at, row in rows { identical(row.status, result[at].status) }
  }

  // A row stays with the target that it names, unless an alias gives it another.
  claim if succeeds {
    last read_rows returned rows and result.size == rows.size and every at, row in rows {
      logged = as_seen(row.typed_target)
      match aliases.name_for(logged) {
        some(name) => result[at].target == name and result[at].logged_as == logged
        none => result[at].target == logged and result[at].logged_as is none
      }
    }
  }

  // Each is judged by the minimum altitude that was given, and read in the mode that was.
  claim before exclusion(_, minimum) { identical(minimum, min_km) }
  claim before read_measurements(_, its_mode) { its_mode == mode }

  var segments = List<Segment>(), lines = Map<(Text, Text), Int>()
  for row in read_rows(text, min_km, mode) {
    invariant every earlier in segments { lines.has((earlier.target, earlier.name)) }

    segment = segment_in(row, aliases)
    key = (segment.target, segment.name)
    if lines.get(key) is some(earlier_line) { fail Problem.repeated(row.line, earlier_line) }
    lines[key] = row.line
    segments.push(segment)
  }

  if segments.is_empty() { fail Problem.no_segments }
  segments
}

fn segment_in(row: Row, aliases: Aliases) -> Segment {
  logged = as_seen(row.typed_target)
  (target, logged_as): (Text, Text?) = match aliases.name_for(logged) {
    some(name) => (name, logged)
    none => (logged, none)
  }

  Segment { target, logged_as, name: as_seen(row.typed_name), status: row.status }
}

fn read_rows(text: Str, min_km: Kilometers, mode: Mode) -> List<Row> {
  claim if succeeds { result.size == read_row.calls.size }
  claim if succeeds {
    every at, call in read_row.calls { identical(call.result, result[at]) }
  }

  var sheet = Sheet.new(text)
  if not sheet.next_row() { return [] }
  check_columns(sheet, mode)

  var rows = List<Row>()
  loop {
    rows.push(read_row(sheet.reader, min_km, mode))
    if not sheet.next_row() { return rows }
  }
}

fn read_row(reader: csv.LineReader, min_km: Kilometers, mode: Mode) -> Row {
  // The rule is asked about this row's own health and altitude.
  claim before exclusion(conditions, _) {
    last csv.LineReader.decode<Entry> returned entry and match conditions {
      :good(km) => entry.health == :good and is_altitude_read(km)
      :bad(some(km)) => entry.health == :bad and is_altitude_read(km)
      :bad(none) => entry.health == :bad and csv.LineReader.decode<Altitude> failed _
    }
  }

  // What a left-out segment measured isn't even parsed, so it can't refuse the file.
  claim before csv.LineReader.decode<Measurements>(_, _) { last exclusion returned none }
  claim before csv.LineReader.decode<NoddingPointing>(_, _) { last exclusion returned none }
  claim before csv.LineReader.decode<Dwell>(_, _) { last exclusion returned none }
  claim before csv.LineReader.decode<Light>(_, _) { last exclusion returned none }
  claim before csv.LineReader.decode<StaringPointing>(_, _) { last exclusion returned none }
  claim if exclusion returned some(_) { succeeds }

  // Only the rule leaves a segment out, and any other has the measurements that were read.
  claim if succeeds {
    last exclusion returned verdict and match result.status {
      :left_out(why) => verdict == why
      :usable(measured) =>
        verdict is none and last read_measurements returned decoded and identical(measured, decoded)
    }
  }

  // A segment is only used at an altitude that passes the cut, and that a balloon can reach.
  claim if succeeds and result.status is :usable(_) {
    last csv.LineReader.decode<Altitude> returned logged and min_km <= logged.altitude_km <= 60.0
  }

  entry = reader.decode<Entry>(trimmed)
  conditions: Conditions = match entry.health {
    :good => :good(reader.decode<Altitude>(trimmed).altitude_km)
    :bad => :bad(some(reader.decode<Altitude>(trimmed).altitude_km) catch _ { none })
  }

  if conditions is :good(km) and km > max_altitude_km { fail Problem.too_high(reader.line) }

  status: Status = match exclusion(conditions, min_km) {
    none => :usable(read_measurements(reader, mode))
    some(why) => :left_out(why)
  }

  Row { line: reader.line, typed_target: entry.target, typed_name: entry.segment, status }
}

fn read_measurements(reader: csv.LineReader, mode: Mode) -> Reading {
  claim if succeeds { (result is :staring(_)) == (mode == :staring) }
  claim if succeeds {
    match result {
      :staring(measured) =>
        last csv.LineReader.decode<Measurements> returned decoded and identical(measured, decoded)
      :on(dwell, transmission) => is_dwell_read(:on, dwell)
        and last csv.LineReader.decode<Light> returned light
        and identical(transmission, light.transmission)
      :off(dwell) => is_dwell_read(:off, dwell) and csv.LineReader.decode<Light> never called
    }
  }

  // Blank sky is never taken for a stare at the target.
  claim if succeeds and result is :staring(_) {
    last csv.LineReader.decode<StaringPointing> returned cell and cell.pointing != "off"
  }

  if mode == :staring {
    cell =
      reader.decode<StaringPointing>(csv.RecordOptions { ..trimmed, allow_missing: ["pointing"] })
    if cell.pointing == "off" { fail Problem.off_source(reader.line) }
    return :staring(reader.decode<Measurements>(trimmed))
  }

  cell = reader.decode<NoddingPointing>(trimmed)
  dwell = reader.decode<Dwell>(trimmed)
  match cell.pointing {
    :on => :on(dwell, reader.decode<Light>(trimmed).transmission)
    :off => :off(dwell)
  }
}

spec fn is_dwell_read(pointing: Pointing, dwell: Dwell) -> Bool {
  last csv.LineReader.decode<NoddingPointing> returned cell
    and cell.pointing == pointing
    and last csv.LineReader.decode<Dwell> returned decoded
    and identical(decoded, dwell)
}

spec fn is_altitude_read(km: Kilometers) -> Bool {
  last csv.LineReader.decode<Altitude> returned decoded and identical(decoded.altitude_km, km)
}

// The instrument's health, with the altitude. That may be unknown if the health is bad.
type Conditions = good(Kilometers) | bad(Kilometers?)

// This is the whole rule for choosing segments, and it isn't given what they measured.
fn exclusion(conditions: Conditions, min_km: Kilometers) -> Exclusion? {
  claim (result is none) == (conditions is :good(km) and km >= min_km)

  match conditions {
    :good(km) if km >= min_km => none
    :good(_) => :too_low
    :bad(some(km)) if km < min_km => :low_and_unhealthy
    :bad(_) => :unhealthy
  }
}
