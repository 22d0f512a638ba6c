// How tests read a chart, by its axes.
import test_tabs { BrowserTab, css }

pub fn number_in(tab: BrowserTab, selector: Str, attribute: Str) -> F64 {
  tab.attribute(css(selector), attribute)?.to_float() else panic("{selector} has no {attribute}")
}

// An axis as a person reads it, from its first two labels and where they're drawn.
pub data Ruler { first_value: F64, first_pixel: F64, value_per_pixel: F64 }

// `axis` is "x" or "y".
pub fn ruler(tab: BrowserTab, chart: Str, axis: Str) -> Ruler {
  ticks = "{chart} .{axis}-axis .tick"
  values =
    tab.texts(css(ticks)).filter_map(label => label.replace("−", "-").replace(",", "").to_float())
  pixels = [1, 2].map(nth => number_in(tab, "{ticks}:nth-of-type({nth})", axis))
  Ruler {
    first_value: values[0],
    first_pixel: pixels[0],
    value_per_pixel: (values[1] - values[0]) / (pixels[1] - pixels[0]),
  }
}

pub fn Ruler.value(self, pixel: F64) -> F64 {
  @first_value + (pixel - @first_pixel) * @value_per_pixel
}

pub fn Ruler.pixel(self, value: F64) -> F64 {
  @first_pixel + (value - @first_value) / @value_per_pixel
}

// The points of a <polyline>, in pixels.
pub fn points_of(tab: BrowserTab, selector: Str) -> List<(F64, F64)> {
  text = tab.attribute(css(selector), "points") else panic("{selector} has no points")
  text.words().list().filter_map(point => {
    (x, y) = point.cut(',')
    (try x.to_float(), try y?.to_float())
  })
}

// A place on a chart as it's read from the axes, in whole degrees and whole ppm.
pub fn read_off(tab: BrowserTab, chart: Str, place: (F64, F64)) -> (Int, Int) {
  (whole(ruler(tab, chart, "x").value(place.0)), whole(ruler(tab, chart, "y").value(place.1)))
}

pub fn whole(number: F64) -> Int { number.round().to_int() else panic("it's a number") }
