import ../testing/samples { every_ten_degrees }

const bent = every_ten_degrees(0, [0, 10, 20, 50])

fn written(line: [Corner]) -> Text {
  by_temperature(line).map(it => "{it.x.to_fixed(2)}:{it.ppm}").join(" ")
}

test "a trace has the curve's corners, measured from the bond" {
  expect written(expansion(bent, 25, Span { low: 5, high: 25 }))
    == "5.00:-30.0 20.00:-15.0 25.00:0.0"
}

test "a trace stops at both ends of the measured range" {
  expect written(expansion(bent, 0, Span { low: -50, high: 90 }))
    == "0.00:0.0 20.00:20.0 30.00:50.0"
}

test "there's no trace if the bonding temperature wasn't measured" {
  expect expansion(bent, 31, Span { low: 0, high: 31 }).is_empty()
}
