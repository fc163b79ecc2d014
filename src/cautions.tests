// The cautions that follow a target's limits.
import server/scenarios
import ./main { blocks_for, with_tool }

test "each opaque segment that's used gets a caution, if there's a limit" with scenarios {
  rows = """
    Vela,clear,38,good,1000,0,0.5,0.8
    Vela,horizon,38,good,1000,10,4,0
    Sco X-1,rise,38,good,500,0,1,0
    Sco X-1,high,38,good,1000,0,1,0.8
    Sco X-1,low,30,good,500,0,1,0
    Sco X-1,set,38,good,500,0,1,0.0
    Cen A,horizon,38,good,1000,2,1,0
    """

  with_tool(() => {
    expect blocks_for(rows) == """
      Vela
        segments     2 of 2 used
        photons      10 counted, 4.5 expected from background
        signal       1.475 to 12.005 photons
        brightness   3.687e-5 to 3.002e-4 photons/cm²/s
        sensitivity  1.251e-4 photons/cm²/s (5.00 photons)
        caution      horizon is used, but lets no light through

      Sco X-1
        segments     3 of 4 used
        left out     low (too low)
        photons      0 counted, 3 expected from background
        signal       at most 0.955 photons
        brightness   at most 2.388e-5 photons/cm²/s
        sensitivity  1.105e-4 photons/cm²/s (4.42 photons)
        caution      rise is used, but lets no light through
        caution      set is used, but lets no light through
        caution      the limit is under half the sensitivity, so quote both

      Cen A
        segments  1 of 1 used
        photons   2 counted, 1 expected from background
        no limit  no light gets through the atmosphere

      """
  })
}

test "only a transmission of exactly 0 gets a caution" with scenarios {
  with_tool(() => {
    blocks = blocks_for(
      "A,clear,38,good,600,1,0,0.8\nA,dim,38,good,600,0,0,1e-300\nA,dark,38,good,600,0,0,-0"
    )

    expect blocks.count("caution") == 1 and blocks.contains("dark is used")
  })
}

test "a limit under half the sensitivity gets a caution, and exactly half doesn't" with scenarios {
  rows = """
    M 31,night,38,good,1000,0,3,0.8
    M 33,night,38,good,1000,1,2.602,0.8
    M 87,night,38,good,1000,1,2.61,0.8
    """

  with_tool(() => {
    expect blocks_for(rows) == """
      M 31
        segments     1 of 1 used
        photons      0 counted, 3 expected from background
        signal       at most 0.955 photons
        brightness   at most 2.388e-5 photons/cm²/s
        sensitivity  1.105e-4 photons/cm²/s (4.42 photons)
        caution      the limit is under half the sensitivity, so quote both

      M 33
        segments     1 of 1 used
        photons      1 counted, 2.602 expected from background
        signal       at most 2.125 photons
        brightness   at most 5.313e-5 photons/cm²/s
        sensitivity  1.062e-4 photons/cm²/s (4.25 photons)

      M 87
        segments     1 of 1 used
        photons      1 counted, 2.61 expected from background
        signal       at most 2.120 photons
        brightness   at most 5.300e-5 photons/cm²/s
        sensitivity  1.063e-4 photons/cm²/s (4.25 photons)
        caution      the limit is under half the sensitivity, so quote both

      """
  })
}

test "a nodding target can get every caution, but none for an opaque off segment" with scenarios {
  rows = """
    Vela,a,on,39,good,1500.25,0,0.7
    Vela,horizon,on,37,good,500,0,0
    Vela,b,off,37.4,good,4000.5,12,0
    """

  with_tool(() => {
    expect blocks_for(rows, :nodding) == """
      Vela
        segments     3 of 3 used
        time         2000.25 s on source, 4000.5 s off
        photons      0 counted on source, 12 off, 6.00 expected from background
        signal       at most 0.940 photons
        brightness   at most 1.791e-5 photons/cm²/s
        sensitivity  1.247e-4 photons/cm²/s (6.55 photons)
        caution      horizon is used, but lets no light through
        caution      the limit is under half the sensitivity, so quote both
        caution      mean altitude is 38.5 km on source, but 37.4 km off

      """
  })
}

test "mean altitudes are weighted by usable seconds, and compared as printed" with scenarios {
  (on_km, off_km, caution): (Str, Str, Str?) = each(
    ("38.04", "36.95", none),
    ("36.95", "38.04", none),
    ("38.05", "37.04", "38.1 km on source, but 37.0 km off"),
    ("36.94", "37.95", "36.9 km on source, but 38.0 km off"),
  )

  rows = "A,a,on,{on_km},good,100,0,0.8\nA,b,off,{off_km},good,9000,0,\n"
    + "A,brief,off,45,good,1,0,\nA,low,on,20,good,9000,0,0.8"
  with_tool(() => {
    expect blocks_for(rows, :nodding).trim_end().cut_text("caution      mean altitude is ").1
      == caution
  })
}
