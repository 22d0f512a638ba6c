// The geometry of a chart: where a value is drawn, and which values get a label.

// In pixels.
pub data Extent { width: F64, height: F64 }
pub data Point { x: F64, y: F64 }

// Values from `low` to `high` are drawn from pixel `start` to pixel `end`.
pub data Scale { low: F64, high: F64, start: F64, end: F64 }

pub fn Scale.pixel(self, value: F64) -> F64 {
  @start + (value - @low) / (@high - @low) * (@end - @start)
}

pub fn Scale.value(self, pixel: F64) -> F64 {
  @low + (pixel - @start) / (@end - @start) * (@high - @low)
}

// The whole number that's drawn nearest to a pixel, which may be off the end of the scale.
pub fn Scale.nearest(self, pixel: F64) -> Int {
  @value(pixel).round().to_int_clamped(-1_000_000, 1_000_000)
}

// Where a value ends up if it's dragged so far. It doesn't jump if it was grabbed a little aside.
pub fn Scale.shifted(self, value: Int, pixels: F64) -> Int { @nearest(@pixel(F64(value)) + pixels) }

pub data Tick { pixel: F64, label: Text }

// Round values along the scale, at least `spacing` pixels apart.
pub fn Scale.ticks(self, spacing: F64, label: fn(Int) -> Text) -> List<Tick> {
  step = round_step((@high - @low) * spacing / max((@end - @start).abs(), spacing))
  first = (@low / F64(step)).ceil().to_int() else return []
  last = (@high / F64(step)).floor().to_int() else return []
  var ticks = List<Tick>()
  for i in first..=last {
    ticks.push(Tick { pixel: @pixel(F64(i * step)), label: label(i * step) })
  }

  ticks
}

// The first of 1, 2, 5, 10, 20, 50 and so on that's no less than `least`.
fn round_step(least: F64) -> Int {
  var power = 1
  while F64(power * 5) < least { power *= 10 }
  [power, power * 2].first_where(step => F64(step) >= least) else power * 5
}

// The part of a chart that the data is drawn in. Its values grow to the right and upward.
pub data Plot { x: Scale, y: Scale }

pub data Margins { left: F64, right: F64 = 12.0, top: F64 = 10.0, bottom: F64 }

pub fn Plot.new(extent: Extent, margins: Margins, x: (F64, F64), y: (F64, F64)) -> Plot {
  Plot {
    x: Scale { low: x.0, high: x.1, start: margins.left, end: extent.width - margins.right },
    y: Scale { low: y.0, high: y.1, start: extent.height - margins.bottom, end: margins.top },
  }
}

pub fn Plot.point(self, x: Int, y: Int) -> Point {
  Point { x: @x.pixel(F64(x)), y: @y.pixel(F64(y)) }
}

// A rectangle, in pixels.
pub data Area { left: F64, top: F64, right: F64, bottom: F64 }

pub fn Area.width(self) -> F64 { max(@right - @left, 0.0) }

pub fn Area.height(self) -> F64 { max(@bottom - @top, 0.0) }

pub fn Plot.area(self) -> Area {
  Area { left: @x.start, top: @y.end, right: @x.end, bottom: @y.start }
}

test "a scale reads a pixel back as the value that's drawn there" {
  upward = Scale { low: 40.0, high: 110.0, start: 300.0, end: 20.0 }
  expect upward.pixel(75.0) == 160.0
  expect upward.nearest(161.0) == 75 and upward.nearest(340.0) == 30
}

test "ticks fall on round values, and inside the scale" {
  scale = Scale { low: -130.0, high: 420.0, start: 0.0, end: 550.0 }
  expect scale.ticks(60.0, value => "{value}").map(tick => tick.label).join(" ")
    == "-100 0 100 200 300 400"
  expect scale.ticks(101.0, value => "{value}").map(tick => tick.pixel.round())
    == [130.0, 330.0, 530.0]
}
