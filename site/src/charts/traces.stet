// Turns curves into the points that are drawn. A trace stops where the measurements do.
import ../rules/curve { Curve, Ppm, Span }
import ../rules/mismatch { Pair }

// A temperature where a line starts, bends or ends.
pub data Corner { celsius: Int, ppm: Ppm }

// A place on a chart.
pub data Sample { x: F64, ppm: Ppm }

pub fn by_temperature(line: [Corner]) -> List<Sample> {
  claim result.size == line.size
  claim every i, corner in line {
    result[i].x == F64(corner.celsius) and result[i].ppm == corner.ppm
  }

  line.map(corner => Sample { x: F64(corner.celsius), ppm: corner.ppm })
}

// Whether straight lines from each corner to the next draw all that `value_at` has within the
// span, and nothing else.
pub spec fn draws(corners: [Corner], span: Span, value_at: fn(Int) -> Ppm?) -> Bool {
  (every corner in corners {
    span.has(corner.celsius) and value_at(corner.celsius) == corner.ppm
  })
    and (every i in 1..corners.size { is_straight(corners[i - 1], corners[i], value_at) })
    and every celsius in span.low..=span.high {
      if value_at(celsius) is not none {
        corners.size > 0 and corners[0].celsius <= celsius <= corners[corners.size - 1].celsius
      }
    }
}

// No bend lies between the two corners.
spec fn is_straight(from: Corner, to: Corner, value_at: fn(Int) -> Ppm?) -> Bool {
  from.celsius < to.celsius and every celsius in from.celsius + 1..to.celsius {
    value_at(celsius - 1) is some(before)
      and value_at(celsius) is some(here)
      and value_at(celsius + 1) is some(after)
      and here - before == after - here
  }
}

// A material's change of length since the bond.
pub fn expansion(curve: Curve, bonded_at: Int, span: Span) -> List<Corner> {
  claim every corner in result {
    curve.measured().has(corner.celsius) and curve.measured().has(bonded_at)
  }

  claim draws(result, span, celsius => curve.change(bonded_at, celsius))

  corners(span, celsius => curve.change(bonded_at, celsius))
}

pub fn mismatch(pair: Pair, span: Span) -> List<Corner> {
  claim every corner in result {
    pair.glass.measured().has(corner.celsius) and pair.partner.measured().has(corner.celsius)
  }

  claim draws(result, span, celsius => pair.mismatch_at(celsius))

  corners(span, celsius => pair.mismatch_at(celsius))
}

// Reads every whole degree, and keeps those where the line starts, bends or ends.
fn corners(span: Span, value_at: fn(Int) -> Ppm?) -> List<Corner> {
  // A line would be drawn across a gap in the values.
  proved require every cold in span.low..=span.high {
    every hot in cold + 1..=span.high {
      if value_at(cold) is not none and value_at(hot) is not none { value_at(hot - 1) is not none }
    }
  }

  claim draws(result, span, value_at)

  var kept = List<Corner>()
  var last_slope: Ppm? = none, last_value: Ppm? = none
  for celsius in span.low..span.high + 1 {
    // The corners that are kept draw all that's been read. The last may yet be moved further on.
    invariant every corner in kept {
      span.low <= corner.celsius < celsius and value_at(corner.celsius) == corner.ppm
    }

    invariant every i in 1..kept.size { is_straight(kept[i - 1], kept[i], value_at) }
    invariant every seen in span.low..celsius {
      if value_at(seen) is not none {
        kept.size > 0 and kept[0].celsius <= seen <= kept[kept.size - 1].celsius
      }
    }

    invariant last_value == kept.last()?.ppm
    invariant if last_slope is some(slope) {
      kept.size >= 2
        and value_at(kept[kept.size - 1].celsius - 1) is some(before)
        and kept[kept.size - 1].ppm - before == slope
    }

    ppm = value_at(celsius) else continue
    slope = last_value.map(before => ppm - before)
    if slope is not none and slope == last_slope { _ = kept.pop() }
    kept.push(Corner { celsius, ppm })
    (last_slope, last_value) = (slope, ppm)
  }

  kept
}

// The harm to avoid is a line that cuts a corner, and so hides a peak. Wherever the slope of the
// values changes, the line has a corner of its own.
pub proof fn every_bend_is_kept(
  line: [Corner],
  span: Span,
  value_at: fn(Int) -> Ppm?,
  celsius: Int,
) {
  require draws(line, span, value_at) and span.has(celsius)
  require value_at(celsius - 1) is some(before)
    and value_at(celsius) is some(here)
    and value_at(celsius + 1) is some(after)
    and here - before != after - here

  claim any corner in line { corner.celsius == celsius }
}

// Between two corners, the line's height at each whole degree is exactly the value there. Both
// sides are multiplied by the distance between the corners.
pub proof fn the_line_has_each_value(
  line: [Corner],
  span: Span,
  value_at: fn(Int) -> Ppm?,
  i: Size,
  celsius: Int,
) {
  require draws(line, span, value_at) and i + 1 < line.size
  require line[i].celsius <= celsius <= line[i + 1].celsius

  spec from = line[i]
  spec to = line[i + 1]

  claim value_at(celsius) is some(ppm)
    and (ppm.units - from.ppm.units) * (to.celsius - from.celsius)
      == (to.ppm.units - from.ppm.units) * (celsius - from.celsius)

  rises_evenly(from, to, value_at, celsius)
  rises_evenly(from, to, value_at, to.celsius)
}

proof fn rises_evenly(from: Corner, to: Corner, value_at: fn(Int) -> Ppm?, celsius: Int) {
  require is_straight(from, to, value_at) and from.celsius <= celsius <= to.celsius
  require value_at(from.celsius) == from.ppm and value_at(to.celsius) == to.ppm
  decreases celsius - from.celsius

  claim value_at(from.celsius + 1) is some(next)
    and value_at(celsius) is some(ppm)
    and ppm.units == from.ppm.units + (next.units - from.ppm.units) * (celsius - from.celsius)

  if celsius > from.celsius + 1 {
    rises_evenly(from, to, value_at, celsius - 1)
    rises_evenly(from, to, value_at, celsius - 2)
  }
}
