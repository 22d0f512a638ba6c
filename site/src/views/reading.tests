// Helpers that read the page back. The figures that the page tests expect were worked out by a
// separate program, in exact fractions.
import json
import test_tabs { BrowserTab, css }
import ../catalog/partners { Partner }
import ../examples { Example }
import ../materials { Materials }
import ../model { Choices, Peak, Row }
import ../rules/curve { Celsius }
import ../rules/glass { Density }
import ../rules/limits { Edge, Limits }
import ../rules/process { Process }
import ../study { Study, Tolerance }
import ../workspace { Workspace }

// How many glasses the three tabs say have passed, have failed and are untested.
pub fn counts(tab: BrowserTab) -> Text { tab.texts(css(".ranking .count")).join(" ") }

pub fn open_list(tab: BrowserTab, list: Str) { tab.click(css("#lists [role=tab]", showing: list)) }

pub fn names(tab: BrowserTab) -> List<Text> { tab.texts(css(".glasses tbody .name")) }

pub fn row_of(tab: BrowserTab, name: Str) -> Text {
  tab.texts(css(".glasses tbody tr", showing: name)).join(" | ")
}

// Types into a field, and finishes the entry.
pub fn enter(tab: BrowserTab, field: Str, text: Str) {
  tab.type(field, text)
  tab.press("enter")
}

pub fn open_example(tab: BrowserTab, example: Example) {
  tab.click("Examples")
  tab.click(example.label)
}

pub fn workspace_of(choices: Choices, pinned: [Text] = [], step_name: Str = "") -> Workspace {
  steps = choices.steps.map(celsius => (Text(step_name), Celsius(celsius)))
  var mine = Materials()
  var study = Study {
    partner: :catalog(choices.partner),
    process: Process.of(steps, choices.bond) else panic("the test's process is valid"),
    tolerance: choices.tolerance.map(ppm => Tolerance(ppm)),
    limits: choices.limits,
  }

  for glass in choices.my_glasses { mine.save_glass(glass, none) }
  if choices.my_partner is some(partner) {
    mine.save_partner(partner, none)
    study.partner = :mine(partner.name)
  }

  for name in pinned { expect study.pins.toggle(name) }
  Workspace(study, mine)
}

// Puts a whole study and my materials on the page at once, as if another tab had saved them.
pub fn load(tab: BrowserTab, choices: Choices, pinned: [Text] = [], step_name: Str = "") {
  workspace = workspace_of(choices, pinned: pinned, step_name: step_name)
  tab.store(:local, "materials", json.encode(workspace.mine))
  tab.store(:local, "study", json.encode(workspace.study))
}

pub fn warnings(tab: BrowserTab) -> List<Text> { tab.texts(css(".caution p")) }

pub fn number_in(tab: BrowserTab, selector: Str, attribute: Str) -> F64 {
  tab.attribute(css(selector), attribute)?.to_float() else panic("{selector} has no {attribute}")
}

// An axis as a person reads it, from its first two labels and where they're drawn.
pub data Ruler { first_value: F64, first_pixel: F64, value_per_pixel: F64 }

// `axis` is "x" or "y".
pub fn ruler(tab: BrowserTab, chart: Str, axis: Str) -> Ruler {
  ticks = "{chart} .{axis}-axis .tick"
  values =
    tab.texts(css(ticks)).filter_map(label => label.replace("−", "-").replace(",", "").to_float())
  pixels = [1, 2].map(nth => number_in(tab, "{ticks}:nth-of-type({nth})", axis))
  Ruler {
    first_value: values[0],
    first_pixel: pixels[0],
    value_per_pixel: (values[1] - values[0]) / (pixels[1] - pixels[0]),
  }
}

pub fn Ruler.value(self, pixel: F64) -> F64 {
  @first_value + (pixel - @first_pixel) * @value_per_pixel
}

pub fn Ruler.pixel(self, value: F64) -> F64 {
  @first_pixel + (value - @first_value) / @value_per_pixel
}

// The points of a <polyline>, in pixels.
pub fn points_of(tab: BrowserTab, selector: Str) -> List<(F64, F64)> {
  text = tab.attribute(css(selector), "points") else panic("{selector} has no points")
  text.words().list().filter_map(point => {
    (x, y) = point.cut(',')
    (try x.to_float(), try y?.to_float())
  })
}

// Pins or unpins a glass, from the list that's showing.
pub fn pin(tab: BrowserTab, name: Str) {
  tab.click(css(`.glasses [aria-label="Pin NAME"]`.replace("NAME", name)))
}

pub fn cards(tab: BrowserTab) -> List<Text> { tab.texts(css(".finalists li")) }

// Expects every row of the three lists, their counts, the plot's dots and the warnings to be the
// model's.
pub fn expect_lists(tab: BrowserTab, choices: Choices) {
  expect warnings(tab) == model.warnings(choices)
  ranking = model.ranking(choices)
  expect counts(tab)
    == model.lists.map(list => "{ranking.count(row => row.list == list)}").join(" ")

  // A list that's been sorted by a column goes back to the ranking's order when it's opened again.
  open_list(tab, "Untested")
  for list in model.lists {
    rows = ranking.filter(row => row.list == list)
    open_list(tab, list)
    expect tab.texts(css(".glasses tbody tr:has(.name)"))
      == List.filled_by(rows.size, i => as_shown(rows[i], i + 1))
    expect tab.count(css(".dot.{list.lower_ascii()}")) == rows.size
  }
}

fn as_shown(row: Row, rank: Int) -> Text {
  glass = "{row.glass.name} {row.glass.family}"
  var mismatch = row.worst.map(peak => "{peak.size()} ppm {strain_of(peak)}") else "—"
  if mismatch.contains("squeezed") and row.stretch is some(peak) {
    mismatch.add(" also stretched {peak.size()} ppm")
  }

  if row.at_least is some(peak) {
    mismatch =
      "at least {peak.size()} ppm {strain_of(peak)}{if peak.tenths == 0 { " so far" } else { "" }}"
    if peak.tenths < 0 and row.stretch_at_least is some(stretch) {
      mismatch.add(" also stretched at least {stretch.size()} ppm")
    }
  }

  match row.list {
    "Passed" => "{rank} {glass} {mismatch} {row.glass.density} {row.glass.stiffness}"
    else => "{glass} {mismatch} {reason_in_row(row)}"
  }
}

// A reason of over 100 letters gives way to its deciding fault, and a count of the rest.
fn reason_in_row(row: Row) -> Text {
  if row.why().char_count() <= 100 { return row.why() }
  "{row.faults[0]} {row.faults.size - 1} more {if row.faults.size == 2 { "fault" } else { "faults" }}"
}

fn strain_of(peak: Peak) -> Text {
  if peak.tenths == 0 { return "no strain" }
  "{if peak.tenths > 0 { "stretched" } else { "squeezed" }} at {model.signed(peak.celsius)} °C"
}

// The study as the page's controls show it, and my materials as they're saved.
pub fn choices_on(tab: BrowserTab) -> Choices {
  steps =
    List.filled_by(tab.count(css(".step")), i => whole_in(tab.value("Temperature of step {i + 1}")))
  edges = Edge.all.map(edge => whole_in(tab.attribute(edge.label, "aria-valuenow") else ""))
  mine = json.decode<Materials>(tab.stored(:local, "materials") else `{}`)
  chosen = tab.value("Partner material")
  my_partner = mine.partners.first_where(partner => "mine-{partner.name}" == chosen)
  expect my_partner is not none or Partner.from_name(chosen) is not none
  Choices {
    partner: Partner.from_name(chosen) else :silicon,
    my_partner,
    my_glasses: mine.glasses,
    steps,
    bond: List.filled_by(steps.size, i => tab.is_checked("Bond at step {i + 1}")).find(true)
      else panic("a step is the bond"),
    tolerance: tab.value("Mismatch allowed").to_int(),
    limits: Limits {
      min_density: Density.units(edges[0]),
      max_density: Density.units(edges[1]),
      min_stiffness: edges[2],
      max_stiffness: edges[3],
    },
  }
}

fn whole_in(text: Str) -> Int { text.to_int() else panic("a control holds a whole number") }
