fn bent_curve() -> Curve { Curve { start: -10, readings: [-30, 0, 45, 41] } }

test "a curve is straight between its readings" {
  expect bent_curve().at(-7) == some(-21.0)
  expect bent_curve().at(0) == some(0.0)
  expect bent_curve().at(3) == some(13.5)
  expect bent_curve().at(19) == some(41.4)
}

test "a curve reaches both ends of its measured range, and no further" {
  expect bent_curve().measured() == Span { low: -10, high: 20 }
  expect bent_curve().at(-10) == some(-30.0)
  expect bent_curve().at(20) == some(41.0)
  expect bent_curve().at(-11) is none
  expect bent_curve().at(21) is none
}
