// An expansion curve: how a material's length changes with its temperature.

pub const min_celsius = -100
pub const max_celsius = 900

// The laboratory takes a reading every ten degrees.
pub const reading_interval = 10

pub type Celsius = Int where min_celsius <= it <= max_celsius

// A change of length, in parts per million. Readings are whole numbers and ten degrees apart, so
// one decimal place holds the value at any whole degree exactly, and nothing is ever rounded.
pub type Ppm = Decimal(1)

// A change of length in whole ppm, from any reference length that's the same for the whole curve.
pub type Reading = Int where -100_000 <= it <= 100_000

// The temperatures from `low` to `high`, with both ends included.
pub data Span { low: Int, high: Int } where low <= high

pub fn Span.has(self, celsius: Int) -> Bool { @low <= celsius <= @high }

pub fn Span.contains(self, other: Span) -> Bool { @low <= other.low and other.high <= @high }

pub fn Span.shared_with(self, other: Span) -> Span? {
  claim every celsius: Int {
    (result is some(shared) and shared.has(celsius)) == (@has(celsius) and other.has(celsius))
  }

  (low, high) = (max(@low, other.low), min(@high, other.high))
  if low > high { return none }
  Span { low, high }
}

// The first reading was taken at `start`. Between two readings, the curve is a straight line.
pub data Curve { start: Celsius, readings: List<Reading> } where 2 <= readings.size <= 101

spec fn Curve.taken_at(self, reading: Int) -> Int { @start + reading * 10 }

pub fn Curve.measured(self) -> Span {
  claim result.low == @taken_at(0) and result.high == @taken_at(@readings.size - 1)

  Span { low: @start, high: @start + (@readings.size - 1) * reading_interval }
}

// This is the only way that a curve is read, and it has no answer outside the measured range.
pub fn Curve.at(self, celsius: Int) -> Ppm? {
  claim (result is none) == (celsius < @taken_at(0) or celsius > @taken_at(@readings.size - 1))
  claim (result is none) == not @measured().has(celsius)

  // The curve goes through every reading.
  claim every i, reading in @readings {
    if celsius == @start + i * reading_interval { result == some(Ppm.units(reading * 10)) }
  }

  // Between two readings, each one counts for more the nearer it is.
  claim every i in 1..@readings.size {
    (below, above) = (@taken_at(i - 1), @taken_at(i))
    if below <= celsius <= above {
      result is some(ppm)
        and ppm.units == @readings[i - 1] * (above - celsius) + @readings[i] * (celsius - below)
    }
  }

  if not @measured().has(celsius) { return none }
  index = (celsius - @start) / reading_interval
  past = (celsius - @start) % reading_interval
  if past == 0 { return Ppm.units(@readings[index] * 10) }
  Ppm.units(@readings[index] * 10 + (@readings[index + 1] - @readings[index]) * past)
}

// How much the material grows on the way from one temperature to another. Shrinking is negative.
pub fn Curve.change(self, from: Int, to: Int) -> Ppm? {
  claim if @at(from) is some(before) and @at(to) is some(after) {
    result is some(growth) and before + growth == after
  } else {
    result is none
  }

  (try @at(to)) - (try @at(from))
}

// The curve at `part / parts` of a degree above `celsius`, in tenths of a ppm. It's multiplied by
// `parts`, which keeps it whole.
pub spec fn Curve.scaled_at(self, celsius: Int, part: Int, parts: Int) -> Int {
  index = (celsius - @start) / reading_interval
  parts_past = (celsius - @start) % reading_interval * parts + part
  if parts_past == 0 { return @readings[index] * 10 * parts }
  @readings[index] * 10 * parts + (@readings[index + 1] - @readings[index]) * parts_past
}

pub proof fn scales_whole_degrees(curve: Curve, celsius: Int, parts: Int) {
  claim if curve.at(celsius) is some(ppm) {
    curve.scaled_at(celsius, 0, parts) == ppm.units * parts
  }
}

pub proof fn is_straight_between_degrees(curve: Curve, celsius: Int, part: Int, parts: Int) {
  require 0 < part < parts
  claim if curve.at(celsius) is some(below) and curve.at(celsius + 1) is some(above) {
    curve.scaled_at(celsius, part, parts) == below.units * (parts - part) + above.units * part
  }
}
