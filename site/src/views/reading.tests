// Helpers that read the page back. The figures that the page tests expect were worked out by a
// separate program, in exact fractions.
import test_tabs { BrowserTab, css }

// How many glasses the three tabs say have passed, have failed and are untested.
pub fn counts(tab: BrowserTab) -> Text { tab.texts(css(".ranking .count")).join(" ") }

pub fn open_list(tab: BrowserTab, list: Str) { tab.click(css("#lists [role=tab]", showing: list)) }

pub fn names(tab: BrowserTab) -> List<Text> { tab.texts(css(".glasses tbody .name")) }

pub fn row_of(tab: BrowserTab, name: Str) -> Text {
  tab.texts(css(".glasses tbody tr", showing: name)).join(" | ")
}

// Types into a field, and finishes the entry.
pub fn enter(tab: BrowserTab, field: Str, text: Str) {
  tab.type(field, text)
  tab.press("enter")
}

pub fn number_in(tab: BrowserTab, selector: Str, attribute: Str) -> F64 {
  tab.attribute(css(selector), attribute)?.to_float() else panic("{selector} has no {attribute}")
}

// An axis as a person reads it, from its first two labels and where they're drawn.
pub data Ruler { first_value: F64, first_pixel: F64, value_per_pixel: F64 }

// `axis` is "x" or "y".
pub fn ruler(tab: BrowserTab, chart: Str, axis: Str) -> Ruler {
  ticks = "{chart} .{axis}-axis .tick"
  values =
    tab.texts(css(ticks)).filter_map(label => label.replace("−", "-").replace(",", "").to_float())
  pixels = [1, 2].map(nth => number_in(tab, "{ticks}:nth-of-type({nth})", axis))
  Ruler {
    first_value: values[0],
    first_pixel: pixels[0],
    value_per_pixel: (values[1] - values[0]) / (pixels[1] - pixels[0]),
  }
}

pub fn Ruler.value(self, pixel: F64) -> F64 {
  @first_value + (pixel - @first_pixel) * @value_per_pixel
}

pub fn Ruler.pixel(self, value: F64) -> F64 {
  @first_pixel + (value - @first_value) / @value_per_pixel
}

// The points of a <polyline>, in pixels.
pub fn points_of(tab: BrowserTab, selector: Str) -> List<(F64, F64)> {
  text = tab.attribute(css(selector), "points") else panic("{selector} has no points")
  text.words().list().filter_map(point => {
    (x, y) = point.cut(',')
    (try x.to_float(), try y?.to_float())
  })
}

// Pins or unpins a glass, from the list that's showing.
pub fn pin(tab: BrowserTab, name: Str) {
  tab.click(css(`.glasses [aria-label="Pin NAME"]`.replace("NAME", name)))
}

pub fn cards(tab: BrowserTab) -> List<Text> { tab.texts(css(".finalists li")) }
