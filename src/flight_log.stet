// Reads a flight's log, which is CSV with a row for each observing segment.
import ./aliases { Aliases }
import ./columns { check_columns }
import ./log_rows { Row, read_row }
import ./names { as_seen }
import ./segments { Kilometers, Mode, Segment }
import ./sheets { Sheet }

pub type Problem = no_segments | repeated(line: Int, earlier_line: Int)

Problem is Shown {
  fn text(self) -> LogLine {
    match self {
      :no_segments => "there are no segments"
      :repeated(line, earlier_line) => "line {line} repeats the segment on line {earlier_line}"
    }
  }
}

// A segment that's listed twice is refused, even under two of its target's names, since its photons
// would be counted twice.
pub fn parse(text: Str, min_km: Kilometers, mode: Mode, aliases: Aliases) -> List<Segment> {
  claim if succeeds { result.size > 0 }
  claim if succeeds {
    every i in 0..result.size {
      every j in 0..i {
        result[i].target != result[j].target or result[i].name != result[j].name
      }
    }
  }

  // Every row that's read is kept, whatever it counted, and nothing but its names is changed.
  claim if succeeds {
    last read_rows returned rows
      and result.size == rows.size
      and every at, row in rows { identical(row.status, result[at].status) }
  }

  // A row stays with the target that it names, unless an alias gives it another.
  claim if succeeds {
    last read_rows returned rows and result.size == rows.size and every at, row in rows {
      logged = as_seen(row.typed_target)
      match aliases.name_for(logged) {
        some(name) => result[at].target == name and result[at].logged_as == logged
        none => result[at].target == logged and result[at].logged_as is none
      }
    }
  }

  // Each is judged by the minimum altitude that was given, and read in the mode that was.
  claim before read_row(_, minimum, its_mode) { identical(minimum, min_km) and its_mode == mode }

  var segments = List<Segment>(), lines = Map<(Text, Text), Int>()
  for row in read_rows(text, min_km, mode) {
    invariant every earlier in segments { lines.has((earlier.target, earlier.name)) }

    segment = segment_in(row, aliases)
    key = (segment.target, segment.name)
    if lines.get(key) is some(earlier_line) { fail Problem.repeated(row.line, earlier_line) }
    lines[key] = row.line
    segments.push(segment)
  }

  if segments.is_empty() { fail Problem.no_segments }
  segments
}

fn segment_in(row: Row, aliases: Aliases) -> Segment {
  logged = as_seen(row.typed_target)
  (target, logged_as): (Text, Text?) = match aliases.name_for(logged) {
    some(name) => (name, logged)
    none => (logged, none)
  }

  Segment { target, logged_as, name: as_seen(row.typed_name), status: row.status }
}

fn read_rows(text: Str, min_km: Kilometers, mode: Mode) -> List<Row> {
  claim if succeeds { result.size == read_row.calls.size }
  claim if succeeds {
    every at, call in read_row.calls { identical(call.result, result[at]) }
  }

  var sheet = Sheet.new(text)
  if not sheet.next_row() { return [] }
  check_columns(sheet, mode)

  var rows = List<Row>()
  loop {
    rows.push(read_row(sheet.reader, min_km, mode))
    if not sheet.next_row() { return rows }
  }
}
