import ./samples { header }
import ./segments { Status }

const no_aliases = aliases.parse([]) catch _ { panic("an empty list is valid") }

pub fn segments_in(text: Str) -> List<Segment> { parse(text, 35.0, :staring, no_aliases) }

pub fn nodding_statuses(text: Str) -> List<Status> {
  parse(text, 35.0, :nodding, no_aliases).map(segment => segment.status)
}

pub fn refusal(text: Str, mode: Mode = :staring, min_km: Kilometers = 35.0) -> Text {
  _ = parse(text, min_km, mode, no_aliases) catch e { return "{e}" }
  "accepted"
}

test "a file with no segments is refused" {
  expect segments_in(each("", header)) fails Problem.no_segments
}

test "two targets can share a segment's name, but one can't list it twice" {
  rows = "A,s1,38,good,600,7,4,0.8\nB,s1,38,good,600,7,4,0.8\n"
  expect segments_in(header + rows).size == 2
  expect refusal(header + rows + "A ,s1,39,good,60,1,1,0.8")
    == "line 4 repeats the segment on line 2"
}
