// Invents the readings of an expansion curve. A real laboratory would measure them.
import ../rules/curve { Celsius, Curve, Ppm, Reading }

// The laboratory takes a reading every ten degrees, in whole ppm.
const reading_interval = 10

// A coefficient of expansion, in ppm per degree.
pub type Coefficient = Decimal(2)

// `knots` gives the coefficient at some temperatures, from the coldest up. They have to reach from
// `from` to `to`.
pub fn curve_from(knots: [(Int, Coefficient)], from: Celsius, to: Celsius) -> Curve {
  var readings: List<Reading> = [Reading { celsius: from, ppm: 0.0 }], hundredths = 0
  for celsius in from..to by reading_interval {
    hundredths += coefficient_at(knots, celsius + reading_interval / 2).units * reading_interval
    ppm = Ppm.units((hundredths + 50) / 100 * 10)
    readings.push(Reading { celsius: celsius + reading_interval, ppm })
  }

  Curve.of(readings) else panic("the range has two readings")
}

fn coefficient_at(knots: [(Int, Coefficient)], celsius: Int) -> Coefficient {
  next = knots.find_where(knot => knot.0 > celsius) else panic("the knots end too soon")
  (cold, below) = knots[next - 1]
  (hot, above) = knots[next]
  below + ((above - below) * (celsius - cold)).div(hot - cold, :half_up)
}

test "the readings add up the coefficient" {
  curve = curve_from([(0, 2.0), (20, 4.0), (100, 4.0)], 0, 30)
  expect curve.readings.map(it => "{it.celsius}:{it.ppm}").join(" ")
    == "0:0.0 10:25.0 20:60.0 30:100.0"
}
