import shlex
import server/scenarios { CommandResult, run_command }
import ./main { blocks_for, blocks_in, flight_report, method, refused, run_on, with_tool }
import ./samples { header }

test "only an OTHER is given a name, and its case counts" {
  aliases = parse(["Tau X-1=Crab", "M1=Crab", "crab=Cancer"])
  expect aliases.name_for("Tau X-1") == "Crab" and aliases.name_for("M1") == "Crab"
  expect aliases.name_for("crab") == "Cancer"
  expect aliases.name_for(each("Crab", "m1", "Vela")) is none
}

test "both names are read as they look" {
  aliases = parse([" b2\u{a0} Boo\u{308}\t= Crab \u{200b} Nebula "])
  expect aliases.name_for("b2 Bo\u{f6}") == "Crab Nebula"
}

test "an alias needs exactly one =" {
  typed = each("", "Crab", "M1==Crab", "M1=Tau X-1=Crab", "M1=Crab=", "=M1=Crab")
  expect parse(["A=B", typed]) fails Problem.not_a_pair(_)
}

test "neither side can be blank" {
  typed = each("=", "M1=", "=Crab", "M1= ", "\u{a0}\u{200b}=Crab")
  expect parse(["A=B", typed]) fails Problem.blank(_)
}

test "two aliases can't have the same OTHER, even if they agree" {
  expect parse([
    "M1=Crab",
    "A=B",
    each("M1=Vela", "M1=Crab", " M\u{ad}1 =Vela"),
  ]) fails Problem.repeated("M1")
}

test "no name can be both an OTHER and a NAME, whichever comes first" {
  expect parse(["M 1=M  1"]) fails Problem.on_both_sides("M 1")
  expect parse(["M1=Tau", "Tau=Crab"]) fails Problem.on_both_sides("Tau")
  expect parse(["Tau=Crab", "M1=Tau"]) fails Problem.on_both_sides("Tau")
  expect parse(["M1=Crab", "Crab=M1"]) fails Problem.on_both_sides("Crab")
}

fn alias_options(given: [Text]) -> Text {
  given.map(alias => shlex.join(["--alias", alias])).join(" ")
}

const example_log: [u8] = embed "../examples/aliases.csv"
const example_report: [u8] = embed "../examples/aliases.txt"

test "the example of an alias" with scenarios {
  with_tool(() => {
    expect run_command("{method} {alias_options(["Tau X-1=Crab"])}", input: example_log)
      == CommandResult { stdout: example_report.utf8_lossy() }
  })
}

test "a source with two names gets one block, where the first of them appears" with scenarios {
  rows = """
    Tau X-1,night-1,38,good,2000,4,2,0.8
    Cyg X-1,a,38.2,good,3600,7,4,0.78
    Crab,night-2,38.5,good,2000,5,2,0.8
    """

  with_tool(() => {
    expect blocks_for(rows, options: alias_options(["Tau X-1=Crab"])) == """
      Crab
        also called  Tau X-1
        segments     2 of 2 used
        photons      9 counted, 4 expected from background
        signal       1.330 to 11.300 photons
        brightness   8.312e-6 to 7.063e-5 photons/cm²/s
        sensitivity  3.013e-5 photons/cm²/s (4.82 photons)

      Cyg X-1
        segments     1 of 1 used
        photons      7 counted, 4 expected from background
        signal       at most 8.535 photons
        brightness   at most 6.080e-5 photons/cm²/s
        sensitivity  3.433e-5 photons/cm²/s (4.82 photons)

      """
  })
}

test "other names, left-out segments and cautions keep the file's order" with scenarios {
  rows = """
    M1,ascent,31,good,900,11,6,0.4
    Crab,dropout,,bad,,,,
    Tau X-1,low-1,38,good,500,0,0.5,0
    Her X-1,h,39,good,3000,2,1,0.7
    Crab,low-2,38,good,500,1,0.5,0
    Tau X-1,dawn,38,bad,,,,
    Tau X-1,night,38,good,2500,3,2,0.8
    """

  with_tool(() => {
    expect blocks_for(rows, options: alias_options(["Tau X-1=Crab", "M1=Crab"])) == """
      Crab
        also called  M1
        also called  Tau X-1
        segments     3 of 6 used
        left out     ascent (too low)
        left out     dropout (bad instrument health)
        left out     dawn (bad instrument health)
        photons      4 counted, 3 expected from background
        signal       at most 5.600 photons
        brightness   at most 5.600e-5 photons/cm²/s
        sensitivity  4.418e-5 photons/cm²/s (4.42 photons)
        caution      low-1 is used, but lets no light through
        caution      low-2 is used, but lets no light through

      Her X-1
        segments     1 of 1 used
        photons      2 counted, 1 expected from background
        signal       at most 4.915 photons
        brightness   at most 4.681e-5 photons/cm²/s
        sensitivity  3.121e-5 photons/cm²/s (3.28 photons)

      """
  })
}

test "NAME needn't be in the file, and case counts in an alias but extra spaces don't"
    with scenarios {
  options = alias_options([" Tau  X-1 = Crab  Nebula", "4U 1956+35=Cyg X-1"])
  rows = "Tau X-1,a,38,good,2000,6,2,0.8\ntau x-1,b,38,good,1000,1,1,0.8\n"
  with_tool(() => {
    outcome = run_command("{method} --confidence 0.95 {options}", input: header + rows)
    expect blocks_in(outcome) == """
      Crab Nebula
        also called  Tau X-1
        segments     1 of 1 used
        photons      6 counted, 2 expected from background
        signal       0.610 to 10.755 photons
        brightness   7.625e-6 to 1.345e-4 photons/cm²/s
        sensitivity  5.954e-5 photons/cm²/s (4.76 photons)

      tau x-1
        segments     1 of 1 used
        photons      1 counted, 1 expected from background
        signal       at most 4.145 photons
        brightness   at most 1.037e-4 photons/cm²/s
        sensitivity  1.014e-4 photons/cm²/s (4.05 photons)

      """
  })
}

test "off segments under any of the names serve the whole target" with scenarios {
  rows = """
    Crab,a,on,38.5,good,2000,15,0.8
    Tau X-1,b,off,37.1,good,2000,2,
    Crab blank,c,off,37.4,good,4000,5,
    """

  with_tool(() => {
    expect blocks_for(rows, :nodding, alias_options(["Crab blank=Crab", "Tau X-1=Crab"])) == """
      Crab
        also called  Tau X-1
        also called  Crab blank
        segments     3 of 3 used
        time         2000 s on source, 6000 s off
        photons      15 counted on source, 7 off, 2.33 expected from background
        signal       6.310 to 20.330 photons
        brightness   7.887e-5 to 2.542e-4 photons/cm²/s
        sensitivity  5.534e-5 photons/cm²/s (4.43 photons)
        caution      mean altitude is 38.5 km on source, but 37.3 km off

      """
  })
}

test "a target with no limit still lists its other names" with scenarios {
  with_tool(() => {
    expect blocks_for("M1,a,,bad,,,,", options: alias_options(["M1=Crab", "Tau X-1=Crab"])) == """
      Crab
        also called  M1
        segments     0 of 1 used
        left out     a (bad instrument health)
        no limit     no segment is usable

      """
  })
}

test "an alias can't put its own lines or colors in a report or a message" with scenarios {
  with_tool(() => {
    blocks =
      blocks_for("M 1\x1b[31m,a,,bad,,,,", options: alias_options(["M\n1\x1b[31m=A\nB\x1b[31m"]))
    expect blocks.starts_with("A B\u{fffd}[31m\n  also called  M 1\u{fffd}[31m\n")
    message = run_on("", options: alias_options(["A\nB\x1b[31m"])).stderr
    expect message.lines().size == 1 and not message.contains("\x1b")
  })
}

test "an alias does nothing unless its OTHER is a target in the file" with scenarios {
  options = alias_options(["M1=Crab", "4U 0900-40=Vela X-1", "ascent=Crab", "crab=Cyg X-1"])
  with_tool(() => {
    expect run_command("{method} {options} --alias=-north=Crab flight.csv")
      == CommandResult { stdout: flight_report.utf8_lossy() }
  })
}

test "a segment can't be counted twice by listing it under two names" with scenarios {
  options = alias_options(["M1=Crab", "Tau X-1=Crab"])
  first = "M1,a,38,good,2000,4,2,0.8\n"
  with_tool(() => {
    for second in ["Crab,a,38,good,2000,4,2,0.8", "Tau X-1,a,,bad,,,,"] {
      expect run_on(first + second, options: options)
        == refused(1, "line 3 repeats the segment on line 2")
    }

    expect run_on("Crab,ascent,3,good,,,,\nTau X-1,ascent,3,good,,,,", options: options)
      == refused(1, "line 3 repeats the segment on line 2")
    night = "Crab,night,38,good,1000,3,2,0.8"
    expect run_on("Crab,ascent,3,good,,,,\n{night}\nTau X-1,ascent,3,good,,,,", options: options)
      == refused(1, "line 4 repeats the segment on line 2")
    expect run_on(first + "Vela,a,,bad,,,,", options: options).exit_code == 0
  })
}

test "the bounds apply to the whole target, and a refusal gives its NAME" with scenarios {
  options = alias_options(["M1=Crab", "Tau X-1=Crab"])
  too_many = refused(1, "Crab: its counts or its background add up to over a million photons")
  with_tool(() => {
    expect run_on("M1,a,38,good,1,500000,1,1\nTau X-1,b,38,good,1,500001,1,1", options: options)
      == too_many
    expect run_on("M1,a,38,good,1,1,500000,1\nTau X-1,b,38,good,1,1,500001,1", options: options)
      == too_many
    expect run_on("M1,a,38,good,1.5e38,1,1,1\nTau X-1,b,38,good,1.5e38,1,1,1", options: options)
      == refused(1, "Crab: its exposure isn't between 1e-40 and 1e40 cm² s")
    expect run_on(
      "M1,a,on,38,good,2000,6000,0.8\nTau X-1,b,on,38,good,2000,4001,0.8",
      :nodding,
      options,
    ) == refused(1, "Crab: its counts on source add up to over 10,000 photons")
    expect run_on("M1,a,off,38,good,1,1000000,\nTau X-1,b,off,38,good,1,1,", :nodding, options)
      == refused(1, "Crab: its counts off source add up to over a million photons")
    expect run_on("M1,a,on,38,good,10,1,1\nTau X-1,b,off,38,good,1,1001,", :nodding, options)
      == refused(1, "Crab: over 10,000 photons are expected from its background")
  })
}

test "a wrong alias exits with 2, whatever the file holds" with scenarios {
  mistakes: List<(List<Text>, Text)> = [
    (["Crab"], `"Crab" has to be OTHER=NAME, with exactly one =`),
    ([""], `"" has to be OTHER=NAME, with exactly one =`),
    (["M1=Tau=Crab"], `"M1=Tau=Crab" has to be OTHER=NAME, with exactly one =`),
    (["Crab= "], `"Crab= " has a blank name`),
    (["=Crab"], `"=Crab" has a blank name`),
    (["M1=Crab", "M1=Cyg X-1"], `"M1" is the OTHER of two aliases`),
    (["Crab=Crab"], `"Crab" is both an OTHER and a NAME`),
    (["M1=Tau X-1", "Tau  X-1=Crab"], `"Tau X-1" is both an OTHER and a NAME`),
  ]

  with_tool(() => {
    for (given, message) in mistakes {
      expected = refused(2, "--alias: {message} (see --help)")
      expect run_on("Crab,a,38,good,2000,4,2,0.8", options: alias_options(given)) == expected
      expect run_on("Crab,a,38,good,2000,four,2,0.8", options: alias_options(given)) == expected
      expect run_command("{method} {alias_options(given)}", input: [0xff]) == expected
      expect run_command("{method} {alias_options(given)} missing.csv") == expected
    }
  })
}

table Logged | text: Str | source: Str {
  crab       | "Crab"    | "Crab"
  messier    | "M1"      | "Crab"
  taurus     | "Tau X-1" | "Crab"
  uhuru      | "4U 1956" | "Cyg X-1"
  lower_case | "m1"      | "m1"
}

const sample_aliases: List<Text> = ["M1=Crab", "4U 1956=Cyg X-1", "Tau X-1=Crab", "M31=Andromeda"]

type Few = Int where 0 <= it <= 6

data LogRow { target: Logged, is_on: Bool, is_healthy: Bool, counts: Few }

type Logbook = List<LogRow> where 1 <= it.size <= 6

// Returns a file that can be read with or without --measure-background.
fn logbook_file(rows: Logbook, segment_names: Int, target_cell: fn(Logged) -> Text) -> Text {
  var file = "pointing,{header}"
  for index, row in rows {
    pointing = if row.is_on { "on" } else { "off" }
    name = "s{index % segment_names}"
    health = if row.is_healthy { "good" } else { "bad" }
    file.add("{pointing},{target_cell(row.target)},{name},38,{health},600,{row.counts},0.5,0.8\n")
  }

  file
}

fn with_other_names(block: Str, rows: Logbook) -> Text {
  (source, some(rest)) = block.cut('\n') else return block  // A refusal prints nothing.
  var lines: List<Text> = [source]
  for row in rows {
    if row.target.source == source and row.target.text != source {
      lines.push_unique("also called {row.target.text}")
    }
  }

  "{lines.join("\n")}\n{rest}"
}

// An `also called` row can widen a block's first column.
fn unaligned(report: Str) -> List<Text> {
  report.lines().map(line => line.words().list().join(" "))
}

test "aliases, in either order, do what editing the log would, and list the other names" (
  rows: Logbook,
  is_nodding: Bool,
  may_repeat: Bool,
) with scenarios {
  set_time_limit(120s)
  options = if is_nodding { "{method} --measure-background" } else { "{method}" }
  segment_names = if may_repeat { 2 } else { rows.size }
  logged = logbook_file(rows, segment_names, target => target.text)
  with_tool(() => {
    edited = run_command(options, input: logbook_file(rows, segment_names, target => target.source))
    aliased = run_command("{options} {alias_options(sample_aliases)}", input: logged)
    expect (aliased.exit_code, aliased.stderr) == (edited.exit_code, edited.stderr)
    expected = edited.stdout.split_text("\n\n").map(block => with_other_names(block, rows))
    expect unaligned(aliased.stdout) == unaligned(expected.join("\n\n"))
    expect run_command("{alias_options(sample_aliases.reversed())} {options}", input: logged)
      == aliased
  })
}

test "joining two nights with no excess can make a detection, as README.md warns" with scenarios {
  rows = """
    Crab,a,on,38,good,3000,30,0.8
    Crab,b,off,38,good,1000,10,
    Tau X-1,c,on,38,good,1000,2,0.8
    Tau X-1,d,off,38,good,3000,6,
    """

  with_tool(() => {
    expect blocks_for(rows, :nodding).count("signal       at most") == 2
    expect blocks_for(rows, :nodding, alias_options(["Tau X-1=Crab"]))
      .contains("4.790 to 27.580 photons")
  })
}
