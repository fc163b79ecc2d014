// Splits CSV into a header and rows, each of which has to be on one line.
import csv

// Spaces and tabs around a cell or a heading are ignored.
pub const trimmed = csv.RecordOptions { trim_cells: true }

pub unique type Sheet {
  pub readonly reader: csv.LineReader,  // has the headings, and the row that was read last
  pub readonly header_line: Size,       // Empty lines may come before the header.
  lines: List<Str>,
  lines_read: Size,
}

// Reads as far as the header.
pub fn Sheet.new(text: Str) -> Sheet {
  // Extra columns may share a name, so the columns are left for the caller to check.
  var reader = csv.named_line_reader_with(csv.Options {
    leniency: csv.Leniency { trim_around_quotes: true },
    header_rules: csv.HeaderRules { duplicate_names: :first },
    max_row_bytes: text.size + 1,  // no limit, since it's all in memory already
  })

  lines = text.split_inclusive('\n')
  var lines_read = 0
  while reader.names.is_empty() and lines_read < lines.size {
    _ = read_line(edit reader, lines[lines_read])
    lines_read += 1
  }

  Sheet { reader, header_line: lines_read, lines, lines_read }
}

// Returns false if there are no more rows.
pub fn Sheet.next_row(edit self) -> Bool {
  while @lines_read < @lines.size {
    is_row = read_line(edit @reader, @lines[@lines_read])
    @lines_read += 1
    if is_row { return true }
  }

  false
}

// Returns false for the header or an empty line.
fn read_line(edit reader: csv.LineReader, line: Str) -> Bool {
  var answer = reader.add_line(line)

  // A row ends with its line, or a stray quote would take the next segments into its cell.
  if answer is :need_input { answer = reader.end() }
  if answer is :invalid(kind) { fail csv.ParseError { line: reader.error_line(), kind } }
  answer is :row
}
