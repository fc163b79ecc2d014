// Checks that a log has each of its mode's columns once, even if no row's measurements are read.
import csv
import ./segments { Mode }
import ./sheets { Sheet, trimmed }

data StaringColumns {
  target: Text,
  segment: Text,
  altitude_km: Text,
  health: Text,
  seconds: Text,
  counts: Text,
  background: Text,
  transmission: Text,
}

data NoddingColumns {
  target: Text,
  segment: Text,
  pointing: Text,
  altitude_km: Text,
  health: Text,
  seconds: Text,
  counts: Text,
  transmission: Text,
}

StaringColumns is csv.Csv
NoddingColumns is csv.Csv

// The header's line is only given for a column that the mode doesn't need.
pub data RepeatedColumn { name: Text, header_line: Int? = none }

RepeatedColumn is Shown {
  fn text(self) -> LogLine {
    match @header_line {
      none => "two columns are named {@name}"
      some(line) => "two columns are named {@name}, on line {line}"
    }
  }
}

// The sheet has to be at its first row, which is where a missing column is reported.
pub fn check_columns(sheet: Sheet, mode: Mode) {
  match mode {
    :staring => {
      check_needed<StaringColumns>(sheet.reader)

      // This column isn't needed here, but a second one could hide an `off`.
      if is_repeated("pointing", sheet.reader.names) {
        fail RepeatedColumn { name: "pointing", header_line: sheet.header_line }
      }
    }
    :nodding => check_needed<NoddingColumns>(sheet.reader)
  }
}

fn check_needed<Columns: csv.Csv + Owned>(reader: csv.LineReader) {
  for name in csv.column_names<Columns>() {
    if is_repeated(name, reader.names) { fail RepeatedColumn { name } }
  }

  _ = reader.decode<Columns>(trimmed)  // This fails if one is missing.
}

fn is_repeated(column: Str, headings: [Text]) -> Bool {
  headings.count(heading => heading.trim() == column) > 1
}
