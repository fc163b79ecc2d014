import server/scenarios { run_command }
import ./flight_log { nodding_statuses, refusal, segments_in }
import ./main { method, refused, with_tool }
import ./samples { header, nodding_header, sample_row }
import ./segments { Measurements, Segment }

test "columns are found by name, and other columns and stray spaces are ignored" {
  text = "\u{feff}counts, note, target, segment, health, altitude_km, seconds, background, transmission\r\n"
    + "7,calm, Cyg X-1\u{a0} ,s1, good, 38.5, 1.2e3, 4, 0.75\r\n"
  expect segments_in(text) == [
    Segment {
      target: "Cyg X-1",
      name: "s1",
      status: :usable(:staring(Measurements {
        seconds: 1200.0,
        counts: 7,
        background: 4.0,
        transmission: 0.75,
      })),
    },
  ]
}

test "a missing column is refused" {
  expect refusal("target,segment,altitude_km,health,seconds,counts,background\nA,s1,38,good,6,7,4")
    .contains("transmission")
}

test "each column has to be there once, even if every segment is left out" with scenarios {
  with_tool(() => {
    for column in header.trim().split(',') {
      expect run_command(method, input: header.replace(column, "x") + "A,s1,,bad,,,,") == refused(
        1,
        "{column}: there's no column with this name (no field matches 'x'), on line 2",
      )

      expect run_command(method, input: "{header.trim()},{column}\nA,s1,,bad,,,,,")
        == refused(1, "two columns are named {column}")
    }
  })
}

test "a nodding flight needs each of its columns once, even if every segment is left out" {
  for column in nodding_header.trim().split(',') {
    expect refusal(nodding_header.replace(column, "x") + "A,a,,,bad,,,", :nodding)
      .starts_with("{column}: there's no column with this name")
    expect refusal("{nodding_header.trim()},{column}\nA,a,,,bad,,,,", :nodding)
      == "two columns are named {column}"
  }
}

test "two extra columns can have the same name" {
  text = "target,segment,altitude_km,health,seconds,counts,background,error,transmission,error\n"
    + "A,s1,38,good,600,7,4,0.2,0.8,0.01\n"
  expect segments_in(text) == segments_in(header + "A,s1,38,good,600,7,4,0.8")
}

type Extra = error | note | name

// The spaces around a heading, which don't make it another column's.
pub table Padding | text: Str {
  bare            | ""
  space           | " "
  tab             | "\t"
}

// Returns the sample row's file, with more columns put in at these places.
pub fn with_columns(added: [(u8, Text)], cell: Str = "1") -> Text {
  var headings = header.trim().split(',').map(heading => "{heading}")
  var cells = sample_row.split(',').list()
  for (place, heading) in added {
    at = Int(place) % (cells.size + 1)
    headings.insert(at, heading)
    cells.insert(at, cell)
  }

  "{headings.join(",")}\n{cells.join(",")}\n"
}

test "no extra columns change what's read" (extras: List<(u8, Padding, Extra?)>) {
  added = extras.map(((place, padding, extra)) => (place, "{padding.text}{extra?.name else ""}"))
  expect segments_in(with_columns(added)) == segments_in(header + sample_row)
}

test "a column that's used can't appear twice" (place: u8, first: Padding, second: Padding) {
  for column in header.trim().split(',') {
    text = with_columns([(place, "?")]).replace(column, "{first.text}{column}")
    expect refusal(text.replace("?", "{second.text}{column}")) == "two columns are named {column}"
  }
}

test "a nodding flight takes background as an extra column" {
  row = "A,a,on,38,good,600,7,0.8"
  expect nodding_statuses("{nodding_header.trim()},background,background\n{row},unknown,-1")
    == nodding_statuses(nodding_header + row)
}
