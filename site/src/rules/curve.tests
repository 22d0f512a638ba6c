import ../model
import ../testing/samples { curve_of, every_ten_degrees }

fn bent_curve() -> Curve { every_ten_degrees(-10, [-30, 0, 45, 41]) }

test "a curve is straight between its readings" {
  expect bent_curve().at(-7) == some(-21.0)
  expect bent_curve().at(0) == some(0.0)
  expect bent_curve().at(3) == some(13.5)
  expect bent_curve().at(19) == some(41.4)
}

test "a curve reaches both ends of its measured range, and no further" {
  expect bent_curve().measured() == Span { low: -10, high: 20 }
  expect bent_curve().at(-10) == some(-30.0)
  expect bent_curve().at(20) == some(41.0)
  expect bent_curve().at(-11) is none
  expect bent_curve().at(21) is none
}

test "readings can come in any order and at any spacing, and none is stepped over" {
  spike = curve_of([(400, 0.0), (123, -250.0), (0, 0.0), (124, 0.0), (122, 0.0)])
  expect spike.measured() == Span { low: 0, high: 400 }
  expect [122, 123, 124].filter_map(celsius => spike.at(celsius)) == [0.0, -250.0, 0.0]
}

test "a half goes toward the longer, whatever the zero and the slope" {
  expect curve_of([(0, 0.0), (400, 10.0)]).at(2) == some(0.1)
  expect curve_of([(0, -100.0), (400, -90.0)]).at(2) == some(-99.9)
  expect curve_of([(0, 0.0), (400, -10.0)]).at(2) == some(0.0)
  expect curve_of([(0, 0.0), (400, -10.0)]).at(3) == some(-0.1)
  expect curve_of([(0, 0.0), (400, 10.0)]).at(1) == some(0.0)
}

test "a curve needs two readings, each at a temperature of its own" {
  (cold, hot) = (Reading { celsius: 20, ppm: 0.0 }, Reading { celsius: 30, ppm: 5.0 })
  expect Curve.of([]) is none and Curve.of([cold]) is none
  expect Curve.of([cold, hot, Reading { ..cold, ppm: 1.0 }]) is none
}

test "at each degree, any curve is the model's" (readings: List<Reading>) {
  curve = Curve.of(readings) else return
  for celsius in -101..=901 {
    expect curve.at(celsius)?.units == model.length_at(readings, celsius)
  }
}

fn mean_of(readings: [(Int, Ppm)]) -> Text? {
  curve_of(readings).mean_expansion().map(it => "{it}")
}

test "a mean expansion's halves go toward the greater, and zero has no sign" {
  cases: List<(Ppm, Text)> = [
    (917.0, "3.28"), (1.4, "0.01"), (1.3, "0.00"), (-1.4, "0.00"), (-1.5, "-0.01"),
    (-140.0, "-0.50"), (-917.0, "-3.27"),
  ]
  for (at_300, mean) in cases {
    expect mean_of([(0, 0.0), (20, 0.0), (300, at_300), (400, 9.0)]) == mean
  }
}

test "a mean expansion is from the curve's values, which are rounded to a tenth" {
  // The line grows by 1.35 ppm, which would give 0.00, but the curve goes from 0.0 to 1.4.
  expect mean_of([(20, 0.0), (299, 1.3), (301, 1.4)]) == "0.01"
}

test "a mean expansion needs both 20 and 300 °C to be measured" {
  expect mean_of([(20, -100_000.0), (300, 100_000.0)]) == "714.29"
  expect mean_of([(21, 0.0), (900, 3000.0)]) is none
  expect mean_of([(-100, 0.0), (299, 1000.0)]) is none
}

test "any curve's mean expansion is the model's" (readings: List<Reading>) {
  curve = Curve.of(readings) else return
  expect curve.mean_expansion().map(it => "{it}") == model.mean_expansion(readings)
}
