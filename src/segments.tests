const header = "target,segment,altitude_km,health,seconds,counts,background,transmission\n"

fn refusal(text: Str) -> Text {
  _ = parse(text) catch e { return "{e}" }
  "accepted"
}

test "columns are found by name, and other columns and stray spaces are ignored" {
  text = "\u{feff}counts, note, target, segment, health, altitude_km, seconds, background, transmission\r\n"
    + "7,calm, Cyg X-1\u{a0} ,s1, good, 38.5, 1.2e3, 4, 0.75\r\n"
  expect parse(text) == [
    Segment {
      target: "Cyg X-1",
      name: "s1",
      altitude_km: 38.5,
      health: :good,
      seconds: 1200.0,
      counts: 7,
      background: 4.0,
      transmission: 0.75,
    },
  ]
}

test "a cell that's out of range is refused, with its line and column" {
  (row, column) = each(
    ("\u{a0},s1,38,good,600,7,4,0.8", "target"),
    ("A,,38,good,600,7,4,0.8", "segment"),
    ("A,s1,nan,good,600,7,4,0.8", "altitude_km"),
    ("A,s1,1e999,good,600,7,4,0.8", "altitude_km"),
    ("A,s1,38,fine,600,7,4,0.8", "health"),
    ("A,s1,38,,600,7,4,0.8", "health"),
    ("A,s1,38,good,0,7,4,0.8", "seconds"),
    ("A,s1,38,good,600,-1,4,0.8", "counts"),
    ("A,s1,38,good,600,7.5,4,0.8", "counts"),
    ("A,s1,38,good,600,,4,0.8", "counts"),
    ("A,s1,38,good,600,7,-0.1,0.8", "background"),
    ("A,s1,38,good,600,7,inf,0.8", "background"),
    ("A,s1,38,good,600,7,4,80", "transmission"),
  )

  expect parse(header + row) fails csv.RecordError { line: 2, .. }
  expect refusal(header + row).contains(column)
}

test "a missing column is refused" {
  expect refusal("target,segment,altitude_km,health,seconds,counts,background\nA,s1,38,good,6,7,4")
    .contains("transmission")
}

test "a file with no segments is refused" {
  expect parse(each("", header)) fails Problem.no_segments
}

test "two targets can share a segment's name, but one can't list it twice" {
  rows = "A,s1,38,good,600,7,4,0.8\nB,s1,38,good,600,7,4,0.8\n"
  expect parse(header + rows).size == 2
  expect refusal(header + rows + "A ,s1,39,good,60,1,1,0.8")
    == "line 4 repeats the segment on line 2"
}
