import server/scenarios
import ./flight_log { refusal, segments_in }
import ./main { blocks_for, refused, run_on, with_tool }
import ./samples { header }

table Space | text: Str {
  plain     | " "
  no_break  | "\u{a0}"
  thin      | "\u{2009}"
  tab       | "\t"
  padded    | "  "
}

table Invisible   | text: Str {
  nothing         | ""
  zero_width      | "\u{200b}"
  soft_hyphen     | "\u{ad}"
  left_to_right   | "\u{200e}"
  byte_order_mark | "\u{feff}"
}

// These differ in case, in an accent, in a superscript or in having a space, which a reader can
// see.
table Sample  | text: Str {
  plain       | "b2 Boo"
  capital     | "B2 Boo"
  accented    | "b2 Bo\u{f6}"
  superscript | "b\u{b2} Boo"
  joined      | "b2Boo"
}

// One of the ways that a keyboard, a catalog or a pasted page may write a name.
data Spelling { sample: Sample, space: Space, invisible: Invisible, is_decomposed: Bool }

fn Spelling.typed(self) -> Text {
  letters = @sample.text.replace("\u{f6}", if @is_decomposed { "o\u{308}" } else { "\u{f6}" })
  " {letters} ".char_list().map(char => "{char}").join(@invisible.text).replace(" ", @space.text)
}

test "a name is read as it looks, however it was typed" (target: Spelling, name: Spelling) {
  segment = segments_in("{header}{target.typed()},{name.typed()},38,good,600,7,4,0.8")[0]
  expect (segment.target, segment.name) == (target.sample.text, name.sample.text)
}

test "a segment is a repeat exactly when its names look the same" (
  first: Spelling,
  second: Spelling,
) {
  (before, after) = each(("A,", ""), ("", ",s1"))
  rows = [first, second].map(name => "{before}{name.typed()}{after},38,good,600,7,4,0.8\n")
  expect refusal(header + rows.join(""))
    == if first.sample == second.sample {
      "line 3 repeats the segment on line 2"
    } else {
      "accepted"
    }
}

test "a name with nothing to see is blank" (space: Space, invisible: Invisible) {
  blank = "{invisible.text}{space.text}{invisible.text}"
  (names, column) = each(("{blank},s1", "target"), ("A,{blank}", "segment"))
  expect refusal("{header}{names},38,good,600,7,4,0.8") == "{column}: can't be blank, on line 2"
}

test "names that look the same don't split a target or hide a repeated segment" with scenarios {
  with_tool(() => {
    cells = "38,good,600,7,4,0.8\n"
    expect blocks_for("Cyg X-1,s1,{cells}Cyg\u{a0}X-1,s2,{cells}").contains("1.390 to 13.505")
    expect run_on("A,mont\u{e9}e,{cells}A,monte\u{301}e,{cells}")
      == refused(1, "line 3 repeats the segment on line 2")
  })
}

test "a hyphen that only looks the same makes another name" with scenarios {
  rows = """
    Cyg X-1,a,38,good,1000,3,1,0.8
    Cyg X\u{2010}1,a,38,good,1000,2,1,0.8
    Cyg X-1\u{200b},b,38,good,1000,5,2,0.8
    """

  with_tool(() => {
    expect blocks_for(rows) == """
      Cyg X-1
        segments     2 of 2 used
        photons      8 counted, 3 expected from background
        signal       1.505 to 10.995 photons
        brightness   1.881e-5 to 1.375e-4 photons/cm²/s
        sensitivity  5.522e-5 photons/cm²/s (4.42 photons)

      Cyg X\u{2010}1
        segments     1 of 1 used
        photons      2 counted, 1 expected from background
        signal       at most 4.915 photons
        brightness   at most 1.229e-4 photons/cm²/s
        sensitivity  8.192e-5 photons/cm²/s (3.28 photons)

      """
  })
}

test "a name can't put its own lines or colors in the report" with scenarios {
  with_tool(() => {
    blocks = blocks_for("\"A\rB\x1b[31m\",\"s\r1\",20,good,600,7,4,0.8")
    expect blocks.lines().size == 4 and not blocks.contains("\x1b") and not blocks.has('\r')
    cautioned = blocks_for("A,s1,38,good,600,1,0,0.8\nA,\"s\r2\x1b[31m\",38,good,600,0,0,0")
    expect cautioned.lines().size == 7
      and not cautioned.contains("\x1b")
      and not cautioned.has('\r')
  })
}
