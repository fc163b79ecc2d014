import csv
import ./log_rows { Slip }
import ./samples { header, nodding_header, sample_row }
import ./segments { Dwell, Measurements, Status }

type Health = good | bad
type Pointing = on | off

const no_aliases = aliases.parse([]) catch _ { panic("an empty list is valid") }

pub fn segments_in(text: Str) -> List<Segment> { parse(text, 35.0, :staring, no_aliases) }

pub fn refusal(text: Str, mode: Mode = :staring, min_km: Kilometers = 35.0) -> Text {
  _ = parse(text, min_km, mode, no_aliases) catch e { return "{e}" }
  "accepted"
}

test "columns are found by name, and other columns and stray spaces are ignored" {
  text = "\u{feff}counts, note, target, segment, health, altitude_km, seconds, background, transmission\r\n"
    + "7,calm, Cyg X-1\u{a0} ,s1, good, 38.5, 1.2e3, 4, 0.75\r\n"
  expect segments_in(text) == [
    Segment {
      target: "Cyg X-1",
      name: "s1",
      status: :usable(:staring(Measurements {
        seconds: 1200.0,
        counts: 7,
        background: 4.0,
        transmission: 0.75,
      })),
    },
  ]
}

test "other counts never change which segments are used" (
  rows: List<(Bool, Health, u8, u32, u32)>,
) {
  var seen = "{header}{sample_row}\n", imagined = "{header}{sample_row}\n"
  for index, (is_crab, health, altitude, counts, other_counts) in rows {
    target = if is_crab { "Crab" } else { "Vela" }
    row = "{target},{index},{altitude},{health.name},100,{counts},1.5,0.5\n"
    other_row = "{target},{index},{altitude},{health.name},100,{other_counts},1.5,0.5\n"
    if health == :good and altitude > 60 {
      expect segments_in(seen + row) fails Slip.too_high(_)
      expect refusal(imagined + other_row) == refusal(seen + row)
    } else {
      seen.add(row)
      imagined.add(other_row)
    }
  }

  expect usable_names(seen) == usable_names(imagined)
}

fn usable_names(text: Str) -> List<Text> {
  segments_in(text).filter(segment => segment.status is :usable(_)).map(segment => segment.name)
}

test "a cell that's out of range is refused, with its line and column" {
  (row, column) = each(
    ("\u{a0},s1,38,good,600,7,4,0.8", "target"),
    ("A,,38,good,600,7,4,0.8", "segment"),
    ("A,s1,nan,good,600,7,4,0.8", "altitude_km"),
    ("A,s1,1e999,good,600,7,4,0.8", "altitude_km"),
    ("A,s1,38,fine,600,7,4,0.8", "health"),
    ("A,s1,38,,600,7,4,0.8", "health"),
    ("A,s1,38,good,0,7,4,0.8", "seconds"),
    ("A,s1,38,good,600,-1,4,0.8", "counts"),
    ("A,s1,38,good,600,7.5,4,0.8", "counts"),
    ("A,s1,38,good,600,,4,0.8", "counts"),
    ("A,s1,38,good,600,7,-0.1,0.8", "background"),
    ("A,s1,38,good,600,7,inf,0.8", "background"),
    ("A,s1,38,good,600,7,4,80", "transmission"),
  )

  expect segments_in(header + row) fails csv.RecordError { line: 2, .. }
  expect refusal(header + row).contains(column)
}

test "a missing column is refused" {
  expect refusal("target,segment,altitude_km,health,seconds,counts,background\nA,s1,38,good,6,7,4")
    .contains("transmission")
}

test "a file with no segments is refused" {
  expect segments_in(each("", header)) fails Problem.no_segments
}

test "two targets can share a segment's name, but one can't list it twice" {
  rows = "A,s1,38,good,600,7,4,0.8\nB,s1,38,good,600,7,4,0.8\n"
  expect segments_in(header + rows).size == 2
  expect refusal(header + rows + "A ,s1,39,good,60,1,1,0.8")
    == "line 4 repeats the segment on line 2"
}

test "two extra columns can have the same name" {
  text = "target,segment,altitude_km,health,seconds,counts,background,error,transmission,error\n"
    + "A,s1,38,good,600,7,4,0.2,0.8,0.01\n"
  expect segments_in(text) == segments_in(header + "A,s1,38,good,600,7,4,0.8")
}

type Extra = error | note | name

// The spaces around a heading, which don't make it another column's.
table Padding | text: Str {
  bare        | ""
  space       | " "
  tab         | "\t"
}

// Returns the sample row's file, with more columns put in at these places.
fn with_columns(added: [(u8, Text)], cell: Str = "1") -> Text {
  var headings = header.trim().split(',').map(heading => "{heading}")
  var cells = sample_row.split(',').list()
  for (place, heading) in added {
    at = Int(place) % (cells.size + 1)
    headings.insert(at, heading)
    cells.insert(at, cell)
  }

  "{headings.join(",")}\n{cells.join(",")}\n"
}

test "no extra columns change what's read" (extras: List<(u8, Padding, Extra?)>) {
  added = extras.map(((place, padding, extra)) => (place, "{padding.text}{extra?.name else ""}"))
  expect segments_in(with_columns(added)) == segments_in(header + sample_row)
}

test "a column that's used can't appear twice" (place: u8, first: Padding, second: Padding) {
  for column in header.trim().split(',') {
    text = with_columns([(place, "?")]).replace(column, "{first.text}{column}")
    expect refusal(text.replace("?", "{second.text}{column}")) == "two columns are named {column}"
  }
}

pub fn nodding_statuses(text: Str) -> List<Status> {
  parse(text, 35.0, :nodding, no_aliases).map(segment => segment.status)
}

test "a nodding flight needs no transmission off source, and no pointing where it's left out" {
  cell = each("", "0.5", "80", "n/a", "slew", "on")
  rows = "A,a, on ,38,good,600,7,0.8\nA,b,off,37,good,900,4,{cell}\n"
    + "A,c,{cell},34,good,,,\nA,d,{cell},,bad,,,\nA,e,off,38,bad,900,4,"
  expect nodding_statuses(nodding_header + rows) == [
    :usable(:on(Dwell { altitude_km: 38.0, seconds: 600.0, counts: 7 }, 0.8)),
    :usable(:off(Dwell { altitude_km: 37.0, seconds: 900.0, counts: 4 })),
    :left_out(:too_low),
    :left_out(:unhealthy),
    :left_out(:unhealthy),
  ]
}

test "any other invalid cell refuses a nodding flight" {
  (row, column) = each(
    ("A,a,slew,38,good,600,7,0.8", "pointing"),
    ("A,a,,38,good,600,7,0.8", "pointing"),
    ("A,a,on,38,good,600,7,", "transmission"),
    ("A,a,on,38,good,600,7,80", "transmission"),
    ("A,a,on,38,good,600,7.5,0.8", "counts"),
    ("A,a,off,38,good,600,-1,", "counts"),
    ("A,a,off,38,good,0,7,", "seconds"),
    ("A,a,off,,good,600,7,", "altitude_km"),
  )

  message = refusal(nodding_header + row, :nodding)
  expect message.starts_with("{column}: ") and message.ends_with(", on line 2")
}

test "a nodding flight needs each of its columns once, even if every segment is left out" {
  for column in nodding_header.trim().split(',') {
    expect refusal(nodding_header.replace(column, "x") + "A,a,,,bad,,,", :nodding)
      .starts_with("{column}: there's no column with this name")
    expect refusal("{nodding_header.trim()},{column}\nA,a,,,bad,,,,", :nodding)
      == "two columns are named {column}"
  }
}

test "a nodding flight takes background as an extra column" {
  row = "A,a,on,38,good,600,7,0.8"
  expect nodding_statuses("{nodding_header.trim()},background,background\n{row},unknown,-1")
    == nodding_statuses(nodding_header + row)
}

test "a staring flight can't have two pointing columns, even if every segment is left out" {
  (above, line) = each(("", 1), ("\n\r\n", 3))
  row = each("{sample_row},off,north", "{sample_row},on,off", "A,s1,,bad,,,,,,")
  expect refusal("{above}{header.trim()},pointing, pointing\n\n{row}")
    == "two columns are named pointing, on line {line}"
}

// A file with these columns can be read in either mode.
const pointing_header = "pointing,{header}"

test "an altitude refuses the file exactly when it's over 60 km with good health" (
  drawn_km: Kilometers,
  drawn_min_km: Kilometers,
  health: Health,
  mode: Mode,
) {
  text = "{pointing_header}on,{sample_row}\non,A,s2,?,{health.name},600,7,4,0.8"
  for km in [drawn_km, 60.0, 60.0000000000001, 12_000.0, 38_000.0] {
    for min_km in [drawn_min_km, 35.0, 35_000.0] {
      expect refusal(text.replace("?", "{km}"), mode, min_km)
        == if health == :good and km > 60.0 {
          "altitude_km: has to be at most 60 km, on line 3"
        } else {
          "accepted"
        }
    }
  }
}

table PointingCell | typed: Str  | means: Pointing? {
  on               | "on"        | :on
  off              | "off"       | :off
  padded_off       | " off\t"    | :off
  quoted_off       | ` " off " ` | :off
  empty            | ""          | none
  capitals         | "OFF"       | none
  longer           | "offset"    | none
  two_words        | "off axis"  | none
}

test "a segment that's marked off is never read as time on source, in either mode" (
  place: u8,
  padding: Padding,
) {
  text = with_columns([(place, "{padding.text}pointing{padding.text}")], "?")
  for cell in PointingCell.all {
    usable = text.replace("?", cell.typed)
    if cell.means == :off {
      expect refusal(usable) == "pointing: is off, which needs --measure-background, on line 2"
    } else {
      expect segments_in(usable) == segments_in(header + sample_row)
    }

    match cell.means {
      some(:on) => expect nodding_statuses(usable) is [:usable(:on(_, _))]
      some(:off) => expect nodding_statuses(usable) is [:usable(:off(_))]
      none => expect refusal(usable, :nodding).ends_with("allowed values (on, off), on line 2")
    }

    expect segments_in(usable.replace("38", "34"))[0].status == :left_out(:too_low)
    expect segments_in(usable.replace("good", "bad"))[0].status == :left_out(:unhealthy)
  }
}

test "an off segment is refused for the missing option, and not for its empty cells" {
  expect segments_in(pointing_header + "off,A,s1,38,good,600,7,,") fails Slip.off_source(2)
}
