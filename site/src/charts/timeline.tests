import ../rules/curve { Celsius }
import ../testing/samples { every_ten_degrees, process_of }

const level = every_ten_degrees(-100, List.filled(30, 0))
const short = every_ten_degrees(20, [0, 10, 20])

test "a line breaks off while the process is outside the measured range" {
  pair = Pair { glass: short, partner: level, bonded_at: 40 }
  strokes = legs(process_of([90, 40, 0, 0, 40, 40], bond: 1)).map(leg => leg.mismatch(pair))
  expect strokes.map(stroke => stroke.map(it => "{it.x.to_fixed(1)}:{it.ppm}").join(" "))
    == ["0.5:20.0 0.0:0.0", "", "2.5:20.0 3.0:0.0", "3.0:0.0 4.0:0.0"]
}

test "places on the axis and temperatures convert both ways" {
  way = legs(process_of([40, 0, 100]))
  expect [0.0, 0.25, 1.0, 1.5, 2.0].map(x => celsius_at(way, x) else -1) == [40, 30, 0, 50, 100]
  expect first_x_of(way, 30) == 0.25 and first_x_of(way, 50) == 1.5
}

test "each temperature of a leg is drawn inside it, and reads back the same" (
  from: Celsius,
  to: Celsius,
) {
  way = legs(process_of([20, from, to]))
  leg = way[1]
  if from == to { return }
  expect leg.x_of(F64(from)) == 1.0 and leg.x_of(F64(to)) == 2.0
  for celsius in min(from, to)..=max(from, to) {
    expect celsius_at(way, leg.x_of(F64(celsius))) == celsius
  }
}
