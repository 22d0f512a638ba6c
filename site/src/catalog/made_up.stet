// Invents the readings of an expansion curve. A real laboratory would measure them.
import ../rules/curve { Celsius, Curve, Reading, reading_interval }

// A coefficient of expansion, in ppm per degree.
pub type Coefficient = Decimal(2)

// `knots` gives the coefficient at some temperatures, from the coldest up. They have to reach from
// `from` to `to`.
pub fn curve_from(knots: [(Int, Coefficient)], from: Celsius, to: Celsius) -> Curve {
  var readings: List<Reading> = [0], hundredths = 0
  for celsius in from..to by reading_interval {
    hundredths += coefficient_at(knots, celsius + reading_interval / 2).units * reading_interval
    readings.push((hundredths + 50) / 100)
  }

  Curve { start: from, readings }
}

fn coefficient_at(knots: [(Int, Coefficient)], celsius: Int) -> Coefficient {
  next = knots.find_where(knot => knot.0 > celsius) else panic("the knots end too soon")
  (cold, below) = knots[next - 1]
  (hot, above) = knots[next]
  below + ((above - below) * (celsius - cold)).div(hot - cold, :half_up)
}

test "the readings add up the coefficient" {
  expect curve_from([(0, 2.0), (20, 4.0), (100, 4.0)], 0, 30).readings == [0, 25, 60, 100]
}
