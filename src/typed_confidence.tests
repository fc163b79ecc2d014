import server/scenarios
import ./main { blocks_in, run_on, with_tool }

test parse {
  "0.9"                         => 0.9
  "9E-1"                        => 0.9
  "0.9000000000000000000000001" => 0.900000000000001
  "0.8999999999999999"          => 0.9
  "6.826894921370859e-01"       => 0.682689492137086
  "0.9999998999999999"          => 0.9999999
  "1e-99999999999999999999"     => 0.000000000000001
}

test "rounding brings no confidence inside the bounds" {
  typed = each(
    "0.0000000000000000",
    "0e-99999999999999999999",
    "-0.0000000000000001",
    "-0.9",
    "0.99999990000000000001",
    "0.9999999999999999",
    "99999.0000000000000001",
    "1e99999999999999999999",
  )

  expect parse(typed) fails Problem.out_of_range
}

test "a confidence has to be a number" {
  expect parse(
    each("", ".", "90%", "0,9", " 0.9", "nan", "0.9000000000000000x")
  ) fails Problem.not_a_number
}

test "a pasted confidence of one sigma or five is rounded up to 15 places" with scenarios {
  row = "A,a,38,good,100,7,4,0.8\n"
  with_tool(() => {
    one_sigma = run_on(row, options: "--confidence 0.6826894921370859")
    expect blocks_in(one_sigma) == """
      A
        segments     1 of 1 used
        photons      7 counted, 4 expected from background
        signal       0.805 to 6.305 photons
        brightness   2.012e-4 to 1.577e-3 photons/cm²/s
        sensitivity  7.284e-4 photons/cm²/s (2.91 photons)

      """

    five_sigma = run_on(row, options: "--confidence 0.9999994266968562")
    expect blocks_in(five_sigma) == """
      A
        segments     1 of 1 used
        photons      7 counted, 4 expected from background
        signal       at most 26.205 photons
        brightness   at most 6.552e-3 photons/cm²/s
        sensitivity  5.078e-3 photons/cm²/s (20.31 photons)

      """

    expect one_sigma.stdout.starts_with("Feldman-Cousins limits at 68.2689492137086% confidence,")
    expect five_sigma.stdout.starts_with("Feldman-Cousins limits at 99.9999426696857% confidence,")
  })
}

test "a confidence with more places acts as the next one up that has 15" (
  next_up: Confidence,
  zeros: u8,
  last_digits: u64,
) with scenarios {
  below = next_up.units - 1
  extra = "{"0".repeat(zeros)}{last_digits}1"
  spellings = [
    "0.{below.zero_pad(15)}{extra}",
    "+.{below.zero_pad(15)}{extra}00",
    "{below}.{extra}e-15",
    "{next_up}{"0".repeat(zeros)}",
  ]

  row = "A,dropout,,bad,,,,"
  with_tool(() => {
    expected = run_on(row, options: "--confidence {next_up}")
    expect expected.stdout.contains(" {(next_up * 100).text().without_trailing_zeros()}% ")
    for typed in spellings {
      expect run_on(row, options: "--confidence {typed}") == expected
    }
  })
}
