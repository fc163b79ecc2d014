import csv
import ./log_rows { Health, Slip }
import ./samples { header, nodding_header, pointing_header, sample_row }
import ./segments { Status }

const no_aliases = aliases.parse([]) catch _ { panic("an empty list is valid") }

pub fn segments_in(text: Str) -> List<Segment> { parse(text, 35.0, :staring, no_aliases) }

pub fn refusal(text: Str, mode: Mode = :staring, min_km: Kilometers = 35.0) -> Text {
  _ = parse(text, min_km, mode, no_aliases) catch e { return "{e}" }
  "accepted"
}

test "other counts never change which segments are used" (
  rows: List<(Bool, Health, u8, u32, u32)>,
) {
  var seen = "{header}{sample_row}\n", imagined = "{header}{sample_row}\n"
  for index, (is_crab, health, altitude, counts, other_counts) in rows {
    target = if is_crab { "Crab" } else { "Vela" }
    row = "{target},{index},{altitude},{health.name},100,{counts},1.5,0.5\n"
    other_row = "{target},{index},{altitude},{health.name},100,{other_counts},1.5,0.5\n"
    if health == :good and altitude > 60 {
      expect segments_in(seen + row) fails Slip.too_high(_)
      expect refusal(imagined + other_row) == refusal(seen + row)
    } else {
      seen.add(row)
      imagined.add(other_row)
    }
  }

  expect usable_names(seen) == usable_names(imagined)
}

fn usable_names(text: Str) -> List<Text> {
  segments_in(text).filter(segment => segment.status is :usable(_)).map(segment => segment.name)
}

test "a cell that's out of range is refused, with its line and column" {
  (row, column) = each(
    ("\u{a0},s1,38,good,600,7,4,0.8", "target"),
    ("A,,38,good,600,7,4,0.8", "segment"),
    ("A,s1,nan,good,600,7,4,0.8", "altitude_km"),
    ("A,s1,1e999,good,600,7,4,0.8", "altitude_km"),
    ("A,s1,38,fine,600,7,4,0.8", "health"),
    ("A,s1,38,,600,7,4,0.8", "health"),
    ("A,s1,38,good,0,7,4,0.8", "seconds"),
    ("A,s1,38,good,600,-1,4,0.8", "counts"),
    ("A,s1,38,good,600,7.5,4,0.8", "counts"),
    ("A,s1,38,good,600,,4,0.8", "counts"),
    ("A,s1,38,good,600,7,-0.1,0.8", "background"),
    ("A,s1,38,good,600,7,inf,0.8", "background"),
    ("A,s1,38,good,600,7,4,80", "transmission"),
  )

  expect segments_in(header + row) fails csv.RecordError { line: 2, .. }
  expect refusal(header + row).contains(column)
}

test "a file with no segments is refused" {
  expect segments_in(each("", header)) fails Problem.no_segments
}

test "two targets can share a segment's name, but one can't list it twice" {
  rows = "A,s1,38,good,600,7,4,0.8\nB,s1,38,good,600,7,4,0.8\n"
  expect segments_in(header + rows).size == 2
  expect refusal(header + rows + "A ,s1,39,good,60,1,1,0.8")
    == "line 4 repeats the segment on line 2"
}

pub fn nodding_statuses(text: Str) -> List<Status> {
  parse(text, 35.0, :nodding, no_aliases).map(segment => segment.status)
}

test "any other invalid cell refuses a nodding flight" {
  (row, column) = each(
    ("A,a,slew,38,good,600,7,0.8", "pointing"),
    ("A,a,,38,good,600,7,0.8", "pointing"),
    ("A,a,on,38,good,600,7,", "transmission"),
    ("A,a,on,38,good,600,7,80", "transmission"),
    ("A,a,on,38,good,600,7.5,0.8", "counts"),
    ("A,a,off,38,good,600,-1,", "counts"),
    ("A,a,off,38,good,0,7,", "seconds"),
    ("A,a,off,,good,600,7,", "altitude_km"),
  )

  message = refusal(nodding_header + row, :nodding)
  expect message.starts_with("{column}: ") and message.ends_with(", on line 2")
}

test "an altitude refuses the file exactly when it's over 60 km with good health" (
  drawn_km: Kilometers,
  drawn_min_km: Kilometers,
  health: Health,
  mode: Mode,
) {
  text = "{pointing_header}on,{sample_row}\non,A,s2,?,{health.name},600,7,4,0.8"
  for km in [drawn_km, 60.0, 60.0000000000001, 12_000.0, 38_000.0] {
    for min_km in [drawn_min_km, 35.0, 35_000.0] {
      expect refusal(text.replace("?", "{km}"), mode, min_km)
        == if health == :good and km > 60.0 {
          "altitude_km: has to be at most 60 km, on line 3"
        } else {
          "accepted"
        }
    }
  }
}
