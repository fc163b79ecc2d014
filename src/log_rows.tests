import server/scenarios { run_command }
import ./flight_log { refusal, segments_in }
import ./main { blocks_for, blocks_in, expect_refused, method, refused, run_on, with_tool }
import ./samples { faulty_measurements, header, nodding_header }

test "a cell that's out of range is refused, with its line and column" {
  (row, column) = each(
    ("\u{a0},s1,38,good,600,7,4,0.8", "target"),
    ("A,,38,good,600,7,4,0.8", "segment"),
    ("A,s1,nan,good,600,7,4,0.8", "altitude_km"),
    ("A,s1,1e999,good,600,7,4,0.8", "altitude_km"),
    ("A,s1,38,fine,600,7,4,0.8", "health"),
    ("A,s1,38,,600,7,4,0.8", "health"),
    ("A,s1,38,good,0,7,4,0.8", "seconds"),
    ("A,s1,38,good,600,-1,4,0.8", "counts"),
    ("A,s1,38,good,600,7.5,4,0.8", "counts"),
    ("A,s1,38,good,600,,4,0.8", "counts"),
    ("A,s1,38,good,600,7,-0.1,0.8", "background"),
    ("A,s1,38,good,600,7,inf,0.8", "background"),
    ("A,s1,38,good,600,7,4,80", "transmission"),
  )

  expect segments_in(header + row) fails csv.RecordError { line: 2, .. }
  expect refusal(header + row).contains(column)
}

test "only some ways of writing a whole count with a point are read" with scenarios {
  with_tool(() => {
    for typed in ["15.00", "1.50e+01"] {
      expect blocks_for("A,a,38,good,100,{typed},4,0").contains("15 counted")
    }

    for typed in ["15.000", "1.5e1", "1.50E+01"] {
      expect_refused("A,b,38.000,good,100.000,{typed},4.000,0.800", "counts")
    }
  })
}

test "any other invalid cell refuses a nodding flight" {
  (row, column) = each(
    ("A,a,slew,38,good,600,7,0.8", "pointing"),
    ("A,a,,38,good,600,7,0.8", "pointing"),
    ("A,a,on,38,good,600,7,", "transmission"),
    ("A,a,on,38,good,600,7,80", "transmission"),
    ("A,a,on,38,good,600,7.5,0.8", "counts"),
    ("A,a,off,38,good,600,-1,", "counts"),
    ("A,a,off,38,good,0,7,", "seconds"),
    ("A,a,off,,good,600,7,", "altitude_km"),
  )

  message = refusal(nodding_header + row, :nodding)
  expect message.starts_with("{column}: ") and message.ends_with(", on line 2")
}

test "a usable segment with a faulty measurement is refused, and not left out" with scenarios {
  with_tool(() => {
    for (measured, column) in faulty_measurements {
      expect_refused("Crab,edge,35,good,{measured}", column)
    }

    expect run_on("Crab,low,34.9,good,600,,1,0.8\nCrab,edge,35,good,600,,1,0.8\n")
      == refused(1, "counts: is empty, but must be a whole number, on line 3")
  })
}

test "closed quotes, 60 km, a bad altitude and a left-out off refuse nothing" with scenarios {
  lines = [
    `target,segment,altitude_km,health,seconds,counts,background,transmission,pointing,note`,
    `A,ascent,31,good,900,11,9,0.5,off,`,
    `A,a,60,good,1000,3,2,0.8,on,"a 5"" drift, then steady"`,
    `A,dropout,9999,bad,,,,,off,`,
    `A,b,38,good,1000,2,1,0.8,offset,""""`,
    `A,c,38,good,1000,2,1,0.8,,`,
  ]

  with_tool(() => {
    expect blocks_in(run_command(method, input: lines.join("\n"))) == """
      A
        segments     3 of 5 used
        left out     ascent (too low)
        left out     dropout (bad instrument health)
        photons      7 counted, 4 expected from background
        signal       at most 8.535 photons
        brightness   at most 7.113e-5 photons/cm²/s
        sensitivity  4.017e-5 photons/cm²/s (4.82 photons)

      """
  })
}
