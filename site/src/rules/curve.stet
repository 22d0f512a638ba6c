// An expansion curve: how a material's length changes with its temperature.
import json { Json }

pub const min_celsius = -100
pub const max_celsius = 900
pub const max_ppm = 100_000

pub type Celsius = Int where min_celsius <= it <= max_celsius

// A change of length, in parts per million.
pub type Ppm = Decimal(1)

// A change of length from any zero that's the same for the whole curve.
pub type Length = Ppm where -max_ppm * 10 <= it.units <= max_ppm * 10

pub data Reading { celsius: Celsius, ppm: Length }

// The temperatures from `low` to `high`, with both ends included.
pub data Span { low: Int, high: Int } where low <= high

pub fn Span.has(self, celsius: Int) -> Bool { @low <= celsius <= @high }

pub fn Span.contains(self, other: Span) -> Bool { @low <= other.low and other.high <= @high }

pub fn Span.shared_with(self, other: Span) -> Span? {
  claim every celsius: Int {
    (result is some(shared) and shared.has(celsius)) == (@has(celsius) and other.has(celsius))
  }

  (low, high) = (max(@low, other.low), min(@high, other.high))
  if low > high { return none }
  Span { low, high }
}

// The readings go from the coldest to the hottest, at any spacing.
pub type Curve { pub readonly readings: List<Reading> } where readings.size >= 2
  claim every i in 1..@readings.size { @readings[i - 1].celsius < @readings[i].celsius }

pub Curve is Json

// Takes readings in any order. It returns none if there's only one, or if two share a temperature.
pub fn Curve.of(readings: [Reading]) -> Curve? {
  claim (result is not none)
    == (readings.size >= 2 and every later in 0..readings.size {
      every earlier in 0..later { readings[earlier].celsius != readings[later].celsius }
    })

  claim if result is some(curve) { is_permutation(curve.readings, readings) }

  sorted = readings.sorted_by(reading => reading.celsius)
  if sorted.size < 2 { return none }
  for i in 1..sorted.size {
    if sorted[i - 1].celsius == sorted[i].celsius { return none }
  }

  Curve { readings: sorted }
}

pub fn Curve.measured(self) -> Span {
  claim every reading in @readings { result.has(reading.celsius) }
  claim any reading in @readings { reading.celsius == result.low }
  claim any reading in @readings { reading.celsius == result.high }

  Span { low: @readings[0].celsius, high: @readings[@readings.size - 1].celsius }
}

// This is the only way that a curve is read, and it has no answer outside the measured range.
pub fn Curve.at(self, celsius: Int) -> Ppm? {
  claim (result is none) == not @measured().has(celsius)

  // The curve goes through every reading.
  claim every reading in @readings {
    if celsius == reading.celsius { result == some(reading.ppm) }
  }

  claim every i in 1..@readings.size {
    if @readings[i - 1].celsius <= celsius <= @readings[i].celsius {
      result is some(ppm) and is_nearest_to_line(ppm, @readings[i - 1], @readings[i], celsius)
    }
  }

  next = @readings.partition_point(reading => reading.celsius < celsius)
  above = try @readings.get(next)
  if above.celsius == celsius { return above.ppm }
  if next == 0 { return none }
  on_line(@readings[next - 1], above, celsius)
}

// Whether `ppm` is the tenth that's nearest to the straight line between two readings, or the
// longer of two that are as near. On the line, each reading counts for more the nearer it is.
spec fn is_nearest_to_line(ppm: Ppm, below: Reading, above: Reading, celsius: Int) -> Bool {
  width = above.celsius - below.celsius
  line = below.ppm.units * (above.celsius - celsius) + above.ppm.units * (celsius - below.celsius)
  -width < 2 * (ppm.units * width - line) <= width
}

fn on_line(below: Reading, above: Reading, celsius: Int) -> Ppm {
  proved require below.celsius < celsius < above.celsius
  claim is_nearest_to_line(result, below, above, celsius)
  claim min(below.ppm, above.ppm) <= result <= max(below.ppm, above.ppm)

  (rise, width) = (above.ppm.units - below.ppm.units, above.celsius - below.celsius)
  Ppm.units(below.ppm.units + (2 * rise * (celsius - below.celsius) + width).floor_div(2 * width))
}

// How much the material grows on the way from one temperature to another. Shrinking is negative.
pub fn Curve.change(self, from: Int, to: Int) -> Ppm? {
  claim if @at(from) is some(before) and @at(to) is some(after) {
    result is some(growth) and before + growth == after
  } else {
    result is none
  }

  (try @at(to)) - (try @at(from))
}

// In ppm per degree.
pub type MeanExpansion = Decimal(2)

// The range over which data sheets quote a mean expansion.
pub const quoted_span = Span { low: 20, high: 300 }

pub fn Curve.mean_expansion(self) -> MeanExpansion? {
  // The harm to avoid is a figure that passes for a data sheet's, but wasn't measured over its
  // range.
  claim (result is not none)
    == (@readings.any(it => it.celsius <= 20) and @readings.any(it => it.celsius >= 300))

  // It's the nearest hundredth, or the greater of two. Both terms are in hundredths of a ppm.
  claim if @at(20) is some(cold) and @at(300) is some(hot) {
    result is some(mean) and -140 < mean.units * 280 - (hot.units - cold.units) * 10 <= 140
  }

  growth = try @change(quoted_span.low, quoted_span.high)
  width = quoted_span.high - quoted_span.low
  MeanExpansion.units((2 * 10 * growth.units + width).floor_div(2 * width))
}

// The curve at `part / parts` of a degree above `celsius`, in tenths of a ppm. It's straight from
// one whole degree to the next. The value is multiplied by `parts`, which keeps it whole.
pub spec fn Curve.scaled_at(self, celsius: Int, part: Int, parts: Int) -> Int {
  (@at(celsius)?.units else 0) * (parts - part) + (@at(celsius + 1)?.units else 0) * part
}

// Whether one curve is the other with the same amount added to every reading.
pub spec fn Curve.is_shifted(self, original: Curve, amount: Ppm) -> Bool {
  @readings.size == original.readings.size and every i, reading in original.readings {
    @readings[i].celsius == reading.celsius and @readings[i].ppm == reading.ppm + amount
  }
}

// Rounding doesn't depend on where the zero is.
pub proof fn shifts_evenly(shifted: Curve, original: Curve, amount: Ppm, celsius: Int) {
  require shifted.is_shifted(original, amount)
  claim if original.at(celsius) is some(before) {
    shifted.at(celsius) is some(after) and after == before + amount
  } else {
    shifted.at(celsius) is none
  }

  if original.at(celsius) is some(before) and shifted.at(celsius) is some(after) {
    i = max(1, original.readings.partition_point(reading => reading.celsius < celsius))
    (line, moved) = (original.readings[i - 1..i + 1], shifted.readings[i - 1..i + 1])
    rounds_alike(line, moved, amount, celsius, before, after)
  }
}

pub proof fn mean_ignores_the_zero(shifted: Curve, original: Curve, amount: Ppm) {
  require shifted.is_shifted(original, amount)
  claim shifted.mean_expansion() == original.mean_expansion()

  shifts_evenly(shifted, original, amount, quoted_span.low)
  shifts_evenly(shifted, original, amount, quoted_span.high)
}

// Only one tenth is the nearest to a line, so it moves just as far as the line's two ends do.
proof fn rounds_alike(
  line: [Reading],
  moved: [Reading],
  amount: Ppm,
  celsius: Int,
  before: Ppm,
  after: Ppm,
) {
  require line.size == 2 and moved.size == 2 and line[0].celsius < line[1].celsius
  require moved[0].celsius == line[0].celsius and moved[0].ppm == line[0].ppm + amount
  require moved[1].celsius == line[1].celsius and moved[1].ppm == line[1].ppm + amount
  require is_nearest_to_line(before, line[0], line[1], celsius)
  require is_nearest_to_line(after, moved[0], moved[1], celsius)
  claim after == before + amount
}
