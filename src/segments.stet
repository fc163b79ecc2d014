// Reads a flight's observing segments from CSV.
import csv
import unicode

pub type Health = good | bad

type Name = Text where not as_seen(it).is_empty(), "can't be blank"
pub type Kilometers = F64 where it.is_finite(), "has to be a number"
type Count = Int where it >= 0, "has to be a whole number, 0 or more"
type Amount = F64 where 0.0 <= it <= F64.max_value(), "has to be 0 or more"
type Seconds = F64 where 0.0 < it <= F64.max_value(), "has to be above 0"
type Share = F64 where 0.0 <= it <= 1.0, "has to be from 0 to 1"

pub data Segment {
  target: Name,
  name: Name,
  altitude_km: Kilometers,
  health: Health,
  seconds: Seconds,  // live time on the target
  counts: Count,
  background: Amount,   // photons expected in this segment with no source
  transmission: Share,  // of the source's light, through the atmosphere
}

Segment is csv.Csv { name as "segment" }

pub type Problem = no_segments | repeated_column(Text) | repeated(line: Int, earlier_line: Int)

Problem is Shown {
  fn text(self) -> LogLine {
    match self {
      :no_segments => "there are no segments"
      :repeated_column(column) => "two columns are named {column}"
      :repeated(line, earlier_line) => "line {line} repeats the segment on line {earlier_line}"
    }
  }
}

// A segment that's listed twice is refused, since its photons would be counted twice.
pub fn parse(text: Str) -> List<Segment> {
  claim if succeeds { result.size > 0 }
  claim if succeeds {
    every i in 0..result.size {
      every j in 0..i {
        result[i].target != result[j].target or result[i].name != result[j].name
      }
    }
  }

  // Every row that's read is kept, whatever it counted, and nothing but its names is changed.
  claim if succeeds {
    last read_rows returned rows and result.size == rows.size and every at, row in rows {
      identical(row.1, Segment { ..result[at], target: row.1.target, name: row.1.name })
    }
  }

  var segments = List<Segment>(), lines = Map<(Text, Text), Int>()
  for (line, typed) in read_rows(text) {
    invariant every earlier in segments { lines.has((earlier.target, earlier.name)) }

    // allow(slow-guard): names are short
    segment = Segment { ..typed, target: as_seen(typed.target), name: as_seen(typed.name) }

    key = (segment.target, segment.name)
    if lines.get(key) is some(earlier_line) { fail Problem.repeated(line, earlier_line) }
    lines[key] = line
    segments.push(segment)
  }

  if segments.is_empty() { fail Problem.no_segments }
  segments
}

// Returns each row as it was typed, with the number of its line.
fn read_rows(text: Str) -> List<(Int, Segment)> {
  claim if succeeds { result.size == csv.LineReader.decode.calls.size }

  // Extra columns may share a name. `check_columns` sees that the others don't.
  var reader = csv.named_line_reader_with(csv.Options {
    leniency: csv.Leniency { trim_around_quotes: true },
    header_rules: csv.HeaderRules { duplicate_names: :first },
    max_row_bytes: text.size + 1,  // no limit, since it's all in memory already
  })

  var rows = List<(Int, Segment)>()
  for line in text.split_inclusive('\n') {
    match reader.add_line(line) {
      :row => {
        if rows.is_empty() { check_columns(reader.names) }
        rows.push((reader.line, reader.decode<Segment>(csv.RecordOptions { trim_cells: true })))
      }
      :need_input => {}
      :invalid(kind) => fail csv.ParseError { line: reader.error_line(), kind }
    }
  }

  if reader.end() is :invalid(kind) { fail csv.ParseError { line: reader.error_line(), kind } }
  rows
}

fn check_columns(headings: [Text]) {
  for column in csv.column_names<Segment>() {
    if headings.count(heading => heading.trim() == column) > 1 {
      fail Problem.repeated_column(column)
    }
  }
}

// Gives a name one spelling, whatever spaces, invisible characters or encoding of its accents it
// was typed with. Unlike `unicode.name_key`, this keeps its case.
fn as_seen(typed: Str) -> Text {
  visible = Text.from_chars(typed.chars.filter(char => not unicode.is_default_ignorable(char)))
  unicode.words(unicode.nfc(visible)).join(" ")
}
