// Lines and quotes.
import server/scenarios { CommandResult, run_command }
import ./flight_log { refusal, segments_in }
import ./main { method, refused, run_on, with_tool }
import ./samples { header, sample_row }

pub fn refused_for_open_quote(line: Int) -> CommandResult {
  refused(1, "a quote isn't closed, on line {line}")
}

test "broken CSV is refused at its own line, even after good rows" {
  (row, kind): (Str, csv.ErrorKind) = each(
    ("A,s2,38,good,600,7,4", :wrong_cell_count),
    ("A,s2,38,good,600,7,4,0.8,9", :wrong_cell_count),
    ("A,s2,38,good,600,7,4,\"0.8", :unclosed_quote),
    ("A,\"s2,38,good,600,7,4,0.8\n{sample_row}\n", :unclosed_quote),
    ("A,s\"2,38,good,600,7,4,0.8", :bare_quote),
    ("A,\"s\"2,38,good,600,7,4,0.8", :text_after_quote),
    ("A,s2,38,good,600,7,4,0.8\r", :bare_cr),
  )

  expect refusal("{header}\"B, C\",s1,38,good,600,7,4,0.8\r\n\n{row}")
    == "{csv.ParseError { line: 4, kind }}"
}

test "spaces around a quoted cell are ignored too" {
  (before, after) = each((" ", ""), ("", " "), ("\t ", " \t"))
  quoted = [header.trim(), sample_row].map(line => {
    line.split(',').map(cell => "{before}\"{cell}\"{after}").join(",")
  })

  expect segments_in(quoted.join("\n")) == segments_in(header + sample_row)
  expect segments_in("{header}A,{before}\"dawn, east\"{after},38,good,600,7,4,0.8")[0].name
    == "dawn, east"
}

test "ditto marks refuse the file, and don't swallow the segments between them" with scenarios {
  in_notes = """
    target,segment,altitude_km,health,seconds,counts,background,transmission,note
    A,a,38,good,100,2,2,0.8,clear
    A,b,38,good,100,2,2,0.8,"
    A,c,38,good,100,12,2,0.8,"

    """

  in_left_out_rows = header + """
    A,a,38,good,100,2,2,0.8
    A,x,3,good,",,,
    A,c,38,good,100,12,2,0.8
    A,y,3,good,",,,

    """

  input = each(in_notes, in_left_out_rows)
  with_tool(() => {
    expect run_command(method, input: input) == refused_for_open_quote(3)
  })
}

test "a name with a line break in it is an open quote" with scenarios {
  with_tool(() => {
    expect run_on("\"A\nB\x1b[31m\",\"s\n1\",20,good,600,7,4,0.8") == refused_for_open_quote(2)
  })
}

// What someone may type in a cell that can hold any text.
table Remark        | typed: Str      | is_closed: Bool {
  plain             | `clear`         | true
  comma             | `"clear, calm"` | true
  inches            | `"a 5"" drift"` | true
  quoted_ditto      | `""""`          | true
  padded            | ` "clear" `     | true
  ditto             | `"`             | false
  padded_ditto      | ` " `           | false
  unfinished        | `"clear, and`   | false
  unfinished_inches | `"a 5""`        | false
}

// The remark goes in place of the ?, and the line's number in place of the #.
table LineKind      | pattern: Str {
  empty             | ""
  note              | "A,#,38,good,600,7,4,0.8,?"
  target            | "?,#,38,good,600,7,4,0.8,"
  left_out_note     | "A,#,3,good,,,,,?"
  left_out_seconds  | "A,#,3,good,?,,,,"
  left_out_altitude | "A,#,?,bad,,,,,"
}

test "each line that isn't empty is one segment, unless a quote is left open on some line" (
  heading: Remark,
  lines: List<(LineKind, Remark, csv.LineEnding)>,
  last_ending: csv.LineEnding?,
) {
  var text = "{header.trim()},{heading.typed}\nA,2,38,good,600,7,4,0.8,"
  var filled: List<Text> = ["2"], left_open: List<Int> = if heading.is_closed { [] } else { [1] }
  for index, (kind, remark, ending) in lines {
    number = index + 3
    text.add(ending.text() + kind.pattern.replace("#", "{number}").replace("?", remark.typed))
    if kind == :empty { continue }
    filled.push("{number}")
    if not remark.is_closed { left_open.push(number) }
  }

  if last_ending is some(ending) { text.add(ending.text()) }
  match left_open.first() {
    some(number) => expect refusal(text) == "a quote isn't closed, on line {number}"
    none => expect segments_in(text).map(segment => segment.name) == filled
  }
}
