// Turns curves into the points that are drawn. A trace stops where the measurements do.
import ../rules/curve { Curve, Ppm, Span }
import ../rules/mismatch { Pair }

pub data Sample { x: F64, ppm: Ppm }

// A material's change of length since the bond. Each sample's x is its temperature.
pub fn expansion(curve: Curve, bonded_at: Int, span: Span) -> List<Sample> {
  corners(span, celsius => curve.change(bonded_at, celsius))
}

pub fn mismatch(pair: Pair, span: Span) -> List<Sample> {
  corners(span, celsius => pair.mismatch_at(celsius))
}

// Reads every whole degree, and keeps those where the line starts, bends or ends.
fn corners(span: Span, value_at: fn(Int) -> Ppm?) -> List<Sample> {
  var samples = List<Sample>()
  var last_slope: Ppm? = none, last_value: Ppm? = none
  for celsius in span.low..=span.high {
    ppm = value_at(celsius) else continue
    slope = last_value.map(before => ppm - before)
    if slope is not none and slope == last_slope { _ = samples.pop() }
    samples.push(Sample { x: F64(celsius), ppm })
    (last_slope, last_value) = (slope, ppm)
  }

  samples
}
