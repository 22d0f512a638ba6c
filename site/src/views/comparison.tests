import test_tabs { css, open_tab }
import ../materials { MyGlass }
import ../model { Choices, Row }
import ../testing/actions { enter, load, open_list, pin }
import ../testing/read_back { cards, names }
import ../testing/samples { curve_of, melt }

with test_tabs

test "the three best matches stand in until something is pinned" {
  tab = open_tab("/")
  best: List<Text> = [
    "Aster 33 Passed, 40.0 ppm",
    "Osprey 33 Passed, 48.0 ppm",
    "Alder 34 Passed, 63.0 ppm",
  ]
  expect cards(tab) == best
  pin(tab, "Iris 36")
  pin(tab, "Birch 35")
  tab.reload()
  expect cards(tab) == ["Birch 35 Passed, 66.0 ppm", "Iris 36 Passed, 152.0 ppm"]
  tab.click("Unpin all")
  expect cards(tab) == best
}

test "a finalist that no longer passes stays, and says so" {
  tab = open_tab("/")
  for name in ["Kestrel 33", "Iris 36", "Dipper 37"] { pin(tab, name) }
  enter(tab, "Temperature of step 1", "530")
  enter(tab, "Mismatch allowed", "100")
  enter(tab, "Temperature of step 3", "-41")
  expect cards(tab)
    == ["Dipper 37 Failed, 164.2 ppm", "Iris 36 Untested", "Kestrel 33 Failed, softens"]
}

test "a sixth finalist is refused until one is unpinned" {
  tab = open_tab("/")
  for name in ["Aster 33", "Osprey 33", "Alder 34", "Birch 35", "Garnet 31", "Iris 36"] {
    pin(tab, name)
  }

  expect tab.is_visible("You can compare 5 finalists at a time. Unpin one first.")
  tab.click(css(".finalists li:first-child .pin"))
  pin(tab, "Iris 36")
  expect tab.texts(css(".finalists strong"))
    == ["Osprey 33", "Alder 34", "Birch 35", "Garnet 31", "Iris 36"]
}

test "when nothing passes, a glass that failed can still be compared" {
  tab = open_tab("/")
  enter(tab, "Mismatch allowed", "10")
  expect tab.has_text(css(".comparison"), "There's nothing to compare yet.")
  open_list(tab, "Failed")
  pin(tab, "Aster 33")
  expect cards(tab) == ["Aster 33 Failed, 40.0 ppm"]
}

test "a finalist has one color, on its card, its curves and its dot" {
  tab = open_tab("/")
  pin(tab, "Iris 36")
  pin(tab, "Birch 35")

  // Birch ranks first, and was pinned second.
  expect tab.texts(css(`.finalists li[data-color="1"] strong`)) == ["Birch 35"]
  expect tab.count(css(`.trace[data-color="1"][data-name="Birch 35"]`)) == 2
  expect tab.attribute(css(`.ring[data-color="1"]`), "cy")
    == tab.attribute(css(`.dot[data-tip^="Birch 35"]`), "cy")
}

test "a finalist that softens keeps its verdict while a chart is read" {
  tab = open_tab("/")
  pin(tab, "Aster 33")
  open_list(tab, "Failed")
  pin(tab, "Vesper 36")
  tab.press_in("Mismatch against temperature", "right")
  expect cards(tab) == ["Aster 33 −4.0 ppm at −40 °C", "Vesper 36 Failed, softens"]
  expect tab.count(css(`.trace.dashed[data-name="Vesper 36"]`)) == 2
  expect tab.has_text(css(".line-notes"), "Vesper 36: Softens at")

  enter(tab, "Temperature of step 1", "450")
  expect cards(tab)[1].starts_with("Vesper 36 Passed")
  tab.press_in("Mismatch against temperature", "right")
  expect cards(tab)[1] == "Vesper 36 118.0 ppm at −40 °C"
}

// What a card says while a chart is read at this temperature.
fn card_at(row: Row, choices: Choices, celsius: Int) -> Text {
  name = row.glass.name
  if choices.steps.any(step => step >= row.glass.softens_at) { return "{name} Failed, softens" }
  place = "at {model.signed(celsius)} °C"
  tenths = model.mismatch_at(row.glass, choices, celsius) else return "{name} No data {place}"
  "{name} {if tenths < 0 { "−" } else { "" }}{model.Peak { tenths, celsius }.size()} ppm {place}"
}

type Reader = pointer | finger | keys

// The finalists have passed, have failed by a mismatch, are untested, soften, and soften with too
// few readings.
test "however any chart is read, every finalist has the model's figure unless it softens" {
  set_time_limit(2m)
  (axis, chart) = each(
    ("By temperature", "#expansion"),
    ("By temperature", "#mismatch"),
    ("Step by step", "#history"),
  )
  soft = MyGlass { ..melt("Soft"), softens_at: 520, curve: curve_of([(0, 0.0), (90, 300.0)]) }
  choices = Choices { my_glasses: [soft] }
  pinned: List<Text> = ["Aster 33", "Kelp 50", "Egret 36", "Vesper 36", "Soft"]
  rows = model.ranking(choices).filter(row => pinned.has(row.glass.name))
  tab = open_tab("/")
  load(tab, choices, pinned: pinned)
  tab.click(axis)
  for reader in Reader.all {
    match reader {
      :pointer => tab.point_at(css(chart), 150.0, 50.0)
      :finger => tab.finger_down(css(chart), 250.0, 50.0)
      :keys => tab.press_in(css(chart), "right")
    }

    celsius = cards(tab)[0].cut_text(" at ").1?.replace("−", "-").replace(" °C", "").to_int()
      else panic("the first card has a reading")
    expect cards(tab).sorted() == rows.map(row => card_at(row, choices, celsius)).sorted()
    if reader == :finger { tab.finger_up() } else { tab.hover(css("h1")) }
  }
}

test "untested finalists come last in the catalog's order, and not in their own list's" {
  tab = open_tab("/")
  for (list, name) in [
    ("Passed", "Iris 36"),
    ("Failed", "Vesper 36"),
    ("Untested", "Juniper 49"),
    ("Untested", "Egret 36"),
    ("Untested", "Gannet 100"),
  ] {
    open_list(tab, list)
    pin(tab, name)
  }

  expect tab.texts(css(".finalists strong"))
    == ["Iris 36", "Egret 36", "Juniper 49", "Vesper 36", "Gannet 100"]
  expect names(tab)[1..5] == ["Juniper 49", "Umber 52", "Gannet 100", "Egret 36"]
}
