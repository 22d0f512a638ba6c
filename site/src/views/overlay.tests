import test_tabs { BrowserTab, css, open_tab }
import ../catalog/glasses
import ../catalog/partners { Partner }
import ../model { Choices }
import ../testing/actions { enter, load, open_list, pin }
import ../testing/read_back { cards }
import ../testing/rulers { Ruler, number_in, points_of, read_off, ruler, whole }
import ../testing/samples { kovar_study }

with test_tabs

fn trace_of(chart: Str, name: Str) -> Text {
  chart + ` .trace[data-name="NAME"]`.replace("NAME", name)
}

fn ends_of(tab: BrowserTab, chart: Str, name: Str) -> List<(Int, Int)> {
  points = points_of(tab, "{trace_of(chart, name)} polyline")
  [points[0], points[points.size - 1]].map(point => read_off(tab, chart, point))
}

fn worst_mark(tab: BrowserTab, chart: Str, name: Str) -> (F64, F64) {
  dot = "{trace_of(chart, name)} circle"
  (number_in(tab, dot, "cx"), number_in(tab, dot, "cy"))
}

test "the curves meet at the bond, and each shrinks by its own amount" {
  tab = open_tab("/")
  expect tab.count(css("#expansion .trace")) == 4
  expect ends_of(tab, "#expansion", "Silicon") == [(-40, -1389), (380, 0)]
  expect ends_of(tab, "#expansion", "Alder 34") == [(-40, -1452), (380, 0)]
}

test "the mismatch is drawn with its worst point, and the band that's allowed" {
  tab = open_tab("/")
  enter(tab, "Mismatch allowed", "70")
  expect tab.is_visible("±70\u{a0}ppm allowed")
  expect ends_of(tab, "#mismatch", "Alder 34") == [(-40, 63), (380, 0)]
  expect read_off(tab, "#mismatch", worst_mark(tab, "#mismatch", "Osprey 33")) == (110, -48)

  top = number_in(tab, "#mismatch .allowed", "y")
  bottom = top + number_in(tab, "#mismatch .allowed", "height")
  expect [top, bottom].map(y => whole(ruler(tab, "#mismatch", "y").value(y))) == [70, -70]
}

test "the axis points up for stretched, which is where a stretched glass is drawn" {
  tab = open_tab("/")
  expect tab.texts(css("#mismatch .y-axis .title")) == ["← squeezed · ppm · stretched →"]
  turn = tab.attribute(css("#mismatch .y-axis .title"), "transform") else ""
  expect turn.ends_with("rotate(-90)")

  // The ranking has Alder stretched and Osprey squeezed. Pixels count down from the top.
  zero = number_in(tab, "#mismatch .zero", "y1")
  expect worst_mark(tab, "#mismatch", "Alder 34").1 < zero
  expect worst_mark(tab, "#mismatch", "Osprey 33").1 > zero
}

test "an untested glass is drawn only where it was measured" {
  tab = open_tab("/")
  open_list(tab, "Untested")
  pin(tab, "Cirrus 33")
  expect ends_of(tab, "#expansion", "Cirrus 33")[0].0 == 20
  expect ends_of(tab, "#mismatch", "Cirrus 33") == [(20, -15), (380, 0)]
  expect tab.count(css("#mismatch .trace.dashed")) == 1 and tab.count(css(".trace circle")) == 0

  tab.point_at(css("#mismatch"), ruler(tab, "#mismatch", "x").pixel(0.0), 50.0)
  expect cards(tab) == ["Cirrus 33 No data at 0 °C"]
}

test "a glass that wasn't measured at the bond has no line, and a note says why" {
  tab = open_tab("/")
  open_list(tab, "Untested")
  pin(tab, "Egret 36")
  expect tab.attribute(css("#mismatch polyline"), "points") == ""
  expect notes(tab) == [
    "Egret 36: Measured from −60 to 300 °C, but the process needs −40 to 380 °C. "
      + "There's no line because it wasn't measured at 380 °C.",
  ]
}

test "pointing at a chart reads off each finalist's mismatch" {
  tab = open_tab("/")
  tab.point_at(css("#expansion"), ruler(tab, "#expansion", "x").pixel(205.0), 50.0)
  expect cards(tab) == [
    "Aster 33 −27.5 ppm at 205 °C",
    "Osprey 33 −41.5 ppm at 205 °C",
    "Alder 34 3.0 ppm at 205 °C",
  ]
  tab.hover(css("h1"))
  expect cards(tab)[0] == "Aster 33 Passed, 40.0 ppm"
}

test "a process that ends at the bond is still drawn" {
  tab = open_tab("/")
  tab.click("Bond at step 5")
  expect read_off(tab, "#mismatch", worst_mark(tab, "#mismatch", "Aster 33")) == (-40, 0)
}

test "step by step, the mismatch follows the process from the bond on" {
  tab = open_tab("/")
  tab.click("Step by step")
  expect tab.texts(css("#history .x-axis .tick"))
    == ["Anodic bond 380", "Cool 20", "Reflow 260", "Cold test −40"]

  step_x = [1, 2, 3, 4].map(nth => number_in(tab, "#history .x-axis .tick:nth-of-type({nth})", "x"))
  osprey = trace_of("#history", "Osprey 33")
  line = [1, 2, 3].flat_map(leg => points_of(tab, "{osprey} polyline:nth-of-type({leg})"))
  heights = step_x.filter_map(x => line.first_where(point => (point.0 - x).abs() < 0.01)?.1)
  expect heights.map(y => whole(ruler(tab, "#history", "y").value(y))) == [0, -24, -31, 16]

  // 110 °C is three quarters of the way from the bond to the next step.
  (worst_x, _) = worst_mark(tab, "#history", "Osprey 33")
  expect ((worst_x - step_x[0]) / (step_x[1] - step_x[0])).to_fixed(2) == "0.75"
  tab.point_at(css("#history"), worst_x, 50.0)
  expect cards(tab)[1] == "Osprey 33 −48.0 ppm at 110 °C"

  tab.click("Bond at step 5")
  expect tab.is_visible("No step comes after the bond.")
}

test "a reading ends when its chart goes from under the pointer" {
  tab = open_tab("/")
  tab.click("Step by step")
  tab.point_at(css("#history"), 200.0, 50.0)
  expect cards(tab)[0].contains("ppm at")
  tab.press_in("Bond at step 5", "space")
  expect cards(tab)[0] == "Aster 33 Passed, 0.0 ppm"
}

// Where a line from one temperature to another starts, bends and ends, in degrees and ppm.
fn corners_between(a: Int, b: Int, tenths_at: fn(Int) -> Int?) -> List<(F64, F64)> {
  var corners = List<(F64, F64)>()
  for celsius in min(a, b)..=max(a, b) {
    here = tenths_at(celsius) else continue
    is_straight = tenths_at(celsius - 1) is some(before)
      and tenths_at(celsius + 1) is some(after)
      and before + after == 2 * here
    if celsius == a or celsius == b or not is_straight {
      corners.push((F64(celsius), F64(here) / 10.0))
    }
  }

  corners
}

// A point is written to a hundredth of a pixel.
fn expect_line(tab: BrowserTab, selector: Str, axes: (Ruler, Ruler), places: [(F64, F64)]) {
  points = points_of(tab, selector)
  expect points.size == places.size
  for i, place in places {
    expect (points[i].0 - axes.0.pixel(place.0)).abs() < 0.01
    expect (points[i].1 - axes.1.pixel(place.1)).abs() < 0.01
  }
}

// Cirrus wasn't measured below 20 °C, nor Egret above 300 °C, nor polyimide outside 0 to 460 °C.
const pinned: List<Text> = ["Osprey 33", "Cirrus 33", "Egret 36"]

// Sets up a process that leaves those ranges at both ends, and holds one temperature on the way.
fn open_finalists(partner: Partner) -> (BrowserTab, Choices) {
  tab = open_tab("/")
  pin(tab, pinned[0])
  open_list(tab, "Untested")
  for name in pinned[1..] { pin(tab, name) }
  tab.type("Partner material", partner.label)
  choices = Choices { partner, steps: [520, 285, -33, 474, 474] }
  for i, celsius in choices.steps { enter(tab, "Temperature of step {i + 1}", "{celsius}") }
  (tab, choices)
}

test "by temperature, every point of every line is the model's" {
  partner = each(Partner.silicon, Partner.polyimide)
  (tab, choices) = open_finalists(partner)
  expansion = (ruler(tab, "#expansion", "x"), ruler(tab, "#expansion", "y"))
  mismatch = (ruler(tab, "#mismatch", "x"), ruler(tab, "#mismatch", "y"))
  expect_line(
    tab,
    "{trace_of("#expansion", partner.label)} polyline",
    expansion,
    corners_between(-33, 474, celsius => model.growth_at(partner.curve(), choices, celsius)),
  )
  for glass in glasses.all.filter(it => pinned.has(it.name)) {
    expect_line(
      tab,
      "{trace_of("#expansion", glass.name)} polyline",
      expansion,
      corners_between(-33, 474, celsius => model.growth_at(glass.curve, choices, celsius)),
    )
    expect_line(
      tab,
      "{trace_of("#mismatch", glass.name)} polyline",
      mismatch,
      corners_between(-33, 474, celsius => model.mismatch_at(glass, choices, celsius)),
    )
  }
}

test "step by step, every point of every line is the model's" {
  (tab, choices) = open_finalists(each(Partner.silicon, Partner.polyimide))
  tab.click("Step by step")
  step_x = [1, 2].map(nth => number_in(tab, "#history .x-axis .tick:nth-of-type({nth})", "x"))
  steps = Ruler {
    first_value: 0.0,
    first_pixel: step_x[0],
    value_per_pixel: 1.0 / (step_x[1] - step_x[0]),
  }

  axes = (steps, ruler(tab, "#history", "y"))
  for glass in glasses.all.filter(it => pinned.has(it.name)) {
    for leg in 0..3 {
      (from, to) = (choices.steps[leg + 1], choices.steps[leg + 2])
      corners = corners_between(from, to, celsius => model.mismatch_at(glass, choices, celsius))
      places = if from == to {
        corners.flat_map(it => [(F64(leg), it.1), (F64(leg + 1), it.1)])
      } else {
        corners.map(it => (F64(leg) + (it.0 - F64(from)) / F64(to - from), it.1))
      }

      expect_line(
        tab,
        "{trace_of("#history", glass.name)} polyline:nth-of-type({leg + 1})",
        axes,
        places,
      )
    }
  }
}

test "the keys can read off the mismatch at a temperature, as the pointer can" {
  tab = open_tab("/")

  // The first press starts at the cold end, which is −40 °C.
  tab.press_in("Mismatch against temperature", "right")
  for _ in 0..25 { tab.press("shift+right") }
  for _ in 0..5 { tab.press("left") }
  expect cards(tab) == [
    "Aster 33 −27.5 ppm at 205 °C",
    "Osprey 33 −41.5 ppm at 205 °C",
    "Alder 34 3.0 ppm at 205 °C",
  ]
}

test "on every chart, the keys go from end to end, and the reading ends as the focus leaves" {
  tab = open_tab("/")
  enter(tab, "Temperature of step 2", "60")
  enter(tab, "Temperature of step 4", "50")
  (axis, charts, ends) =
    each(("By temperature", 2, ("−40 °C", "60 °C")), ("Step by step", 1, ("60 °C", "−40 °C")))
  tab.click(axis)
  verdicts = cards(tab)
  expect tab.count(css(".overlay svg")) == charts
  for nth in 1..=charts {
    tab.press_in(css(".overlay figure:nth-child({nth}) svg"), "left")
    tab.press("left")
    expect cards(tab).all(card => card.ends_with("ppm at {ends.0}"))
    for _ in 0..31 { tab.press("shift+right") }
    expect cards(tab).all(card => card.ends_with("ppm at {ends.1}"))
    expect tab.count(css(".overlay .cursor")) == charts
    tab.press("tab")
    expect cards(tab) == verdicts
  }
}

fn notes(tab: BrowserTab) -> List<Text> { tab.texts(css(".line-notes p")) }

// Whether the note at this position, from 1, begins with a dashed key. It's told by the room that
// the key takes before the name.
fn has_key(tab: BrowserTab, nth: Int) -> Bool {
  note = ".line-notes p:nth-child({nth})"
  tab.bounding_box(css("{note} strong")).x > tab.bounding_box(css(note)).x
}

test "on Kovar, Umber has its lines and key, and Egret says why it has neither" {
  tab = open_tab("/")
  load(tab, kovar_study, pinned: ["Egret 36", "Umber 52"])
  expect notes(tab) == [
    "Egret 36: Measured from −60 to 300 °C, but the process needs −55 to 470 °C. "
      + "There's no line because it wasn't measured at 470 °C.",
    "Umber 52: Measured from 20 to 520 °C, but the process needs −55 to 470 °C.",
  ]
  expect not has_key(tab, 1) and has_key(tab, 2)
  for chart in ["#expansion", "#mismatch"] {
    expect points_of(tab, "{trace_of(chart, "Umber 52")}.dashed polyline").size > 1
  }
}

test "a partner that wasn't measured at the bond is named as why there's no line of mismatch" {
  tab = open_tab("/")
  load(tab, Choices { partner: :polyimide, steps: [470, 20], bond: 0 }, pinned: ["Aster 33"])
  expect notes(tab)[0]
    .ends_with("There's no line of mismatch because polyimide wasn't measured at 470 °C.")
}

// A line of one point can't be seen.
fn has_line(tab: BrowserTab, chart: Str, name: Str) -> Bool {
  strokes = "{trace_of(chart, name)} polyline"
  List
    .filled_by(tab.count(css(strokes)), i => points_of(tab, "{strokes}:nth-of-type({i + 1})"))
    .any(points => points.size > 1)
}

// Polyimide's measurements end at 460 °C, and Egret's at 300 °C. Kestrel softens at 525 °C.
test "a key stands for a line that's drawn, and each line that's missing is explained" {
  set_time_limit(2m)
  partner = each(Partner.silicon, Partner.polyimide)
  (axis, charts) =
    each(("By temperature", ["#expansion", "#mismatch"][..]), ("Step by step", ["#history"][..]))
  tab = open_tab("/")
  tab.click(axis)
  processes: List<List<Int>> = [
    [250, 20],
    [470, 20],
    [559, 20],
    [300, 400],
    [300, 300, 400],
    [460, 500],
    [20],
    [470, 470],
  ]
  for steps in processes {
    choices = Choices { partner, steps, bond: 0 }
    names: List<Text> = ["Aster 33", "Egret 36", "Kestrel 33"]
    load(tab, choices, pinned: names)
    shown = notes(tab)
    for row in model.ranking(choices).filter(it => names.has(it.glass.name)) {
      drawn = charts.count(chart => has_line(tab, chart, row.glass.name))
      position = shown.find_where(note => note.starts_with(row.glass.name))
      note = position.map(i => shown[i]) else ""
      is_dashed = drawn > 0 and row.list != "Passed"
      expect (position is some(i) and has_key(tab, i + 1)) == is_dashed
      expect note.contains("There's no line") == (drawn < charts.size)
      for (material, curve) in [("it", row.glass.curve), ("polyimide", partner.curve())] {
        expect note.contains("because {material} wasn't measured at {steps[0]} °C.")
          == (model.growth_at(curve, choices, steps[0]) is none)
      }
    }

    if axis == "By temperature" {
      expect tab.is_visible(css(".partner-key")) == has_line(tab, "#expansion", partner.label)
    }
  }
}

test "a line that would be only a point says why" {
  tab = open_tab("/")
  load(tab, Choices { steps: [300, 400], bond: 0 }, pinned: ["Egret 36"])
  expect notes(tab)[0]
    .ends_with("There's no line because it wasn't measured beyond the bond at 300 °C.")
  load(tab, Choices { steps: [300], bond: 0 }, pinned: ["Egret 36"])
  expect notes(tab)
    == ["Egret 36: There's no line because the temperature never changes after the bond."]
}
