import ../testing/samples { curve_of }

// A slash stands for a new line.
fn paste(lines: Str) -> Pasted { read(lines.replace("/", "\n")) }

test "any of the separators and either minus sign will do" {
  line =
    each("-45\t-170.5", "−45; −170.5", "-45,-170.5", " -45   −170.5\t", "-45.0 ,\u{a0}-170.5\r")
  expect paste("{line}/") == Pasted { readings: [Reading { celsius: -45, ppm: -170.5 }] }
}

test "blank lines and a heading are skipped, and the order doesn't matter" {
  heading = each("Temp (°C), dL (ppm)", " ΔT", "\t/température", "")
  expect paste("{heading}/100, -.5/ //-100, +100000/900 -100000/").curve()
    == curve_of([(-100, 100_000.0), (100, -0.5), (900, -100_000.0)])
}

test "a bad line is named by its place among all the lines, and there's no curve" {
  (lines, line, mistake) = each(
    ("20, 0//100, 250/20, 5", 4, Mistake.repeats(1)),
    ("Heading/20, 0/20, 0", 3, Mistake.repeats(2)),
    ("20, 0/100, 1,250", 2, Mistake.not_two_numbers),
    ("20.5, 0/100, 250", 1, Mistake.bad_temperature),
    ("20, 0/100, 0.025", 2, Mistake.bad_length),
    ("20, 0/901, 3000", 2, Mistake.bad_temperature),
    ("20, 0/oops/100, 250", 2, Mistake.not_two_numbers),
    ("Heading/Units/20, 0/100, 250", 2, Mistake.not_two_numbers),
  )
  expect paste(lines).bad_lines == [BadLine { line, mistake }] and paste(lines).curve() is none
}

test "what's nearly a reading isn't taken for one" {
  for line in ["30", "30,", ",30", "30,,5", "30;2,5", "30 1 250", "30, 5,", ",", "30 - 5"] {
    expect paste(line).bad_lines == [BadLine { line: 1, mistake: :not_two_numbers }]
  }

  for length in [
    "100000.1",
    "-100000.1",
    "1.200",
    "1e3",
    "-",
    ".",
    "--5",
    "5.-",
    "5ppm",
    "9".repeat(30),
  ] {
    expect paste("30 {length}").bad_lines == [BadLine { line: 1, mistake: :bad_length }]
  }

  expect paste("-101 0").bad_lines == [BadLine { line: 1, mistake: :bad_temperature }]
}

test "a lone reading makes no curve" { expect paste("20, 0").curve() is none }

test "any curve reads back as it's written" (readings: List<Reading>) {
  curve = Curve.of(readings) else return
  expect read(written(curve)).curve() == curve
}

test "any text can be pasted, and no line counts twice" (text: Text) {
  pasted = read(text)
  expect pasted.readings.size + pasted.bad_lines.size <= text.lines().size
}
