import test_tabs { css, open_tab }
import ./reading { cards, enter, open_list, pin }

with test_tabs

test "the three best matches stand in until something is pinned" {
  tab = open_tab("/")
  best: List<Text> = [
    "Aster 33 Passed, 40.0 ppm",
    "Osprey 33 Passed, 48.0 ppm",
    "Alder 34 Passed, 63.0 ppm",
  ]
  expect cards(tab) == best
  pin(tab, "Iris 36")
  pin(tab, "Birch 35")
  tab.reload()
  expect cards(tab) == ["Birch 35 Passed, 66.0 ppm", "Iris 36 Passed, 152.0 ppm"]
  tab.click("Unpin all")
  expect cards(tab) == best
}

test "a finalist that no longer passes stays, and says so" {
  tab = open_tab("/")
  for name in ["Kestrel 33", "Iris 36", "Dipper 37"] { pin(tab, name) }
  enter(tab, "Temperature of step 1", "530")
  enter(tab, "Mismatch allowed", "100")
  enter(tab, "Temperature of step 3", "-41")
  expect cards(tab)
    == ["Dipper 37 Failed, 164.2 ppm", "Iris 36 Untested", "Kestrel 33 Failed, softens"]
}

test "a sixth finalist is refused until one is unpinned" {
  tab = open_tab("/")
  for name in ["Aster 33", "Osprey 33", "Alder 34", "Birch 35", "Garnet 31", "Iris 36"] {
    pin(tab, name)
  }

  expect tab.is_visible("You can compare 5 finalists at a time. Unpin one first.")
  tab.click(css(".finalists li:first-child .pin"))
  pin(tab, "Iris 36")
  expect tab.texts(css(".finalists strong"))
    == ["Osprey 33", "Alder 34", "Birch 35", "Garnet 31", "Iris 36"]
}

test "when nothing passes, a glass that failed can still be compared" {
  tab = open_tab("/")
  enter(tab, "Mismatch allowed", "10")
  expect tab.has_text(css(".comparison"), "There's nothing to compare yet.")
  open_list(tab, "Failed")
  pin(tab, "Aster 33")
  expect cards(tab) == ["Aster 33 Failed, 40.0 ppm"]
}

test "a finalist has one color, on its card, its curves and its dot" {
  tab = open_tab("/")
  pin(tab, "Iris 36")
  pin(tab, "Birch 35")

  // Birch ranks first, and was pinned second.
  expect tab.texts(css(`.finalists li[data-color="1"] strong`)) == ["Birch 35"]
  expect tab.count(css(`.trace[data-color="1"][data-name="Birch 35"]`)) == 2
  expect tab.attribute(css(`.ring[data-color="1"]`), "cy")
    == tab.attribute(css(`.dot[data-tip^="Birch 35"]`), "cy")
}

test "a finalist that softens keeps its verdict while a chart is read" {
  tab = open_tab("/")
  pin(tab, "Aster 33")
  open_list(tab, "Failed")
  pin(tab, "Vesper 36")
  tab.press_in("Mismatch against temperature", "right")
  expect cards(tab) == ["Aster 33 −4.0 ppm at −40 °C", "Vesper 36 Failed, softens"]
  expect tab.count(css(`.trace.dashed[data-name="Vesper 36"]`)) == 2
  expect tab.has_text(css(".line-notes"), "Vesper 36: Softens at")

  enter(tab, "Temperature of step 1", "450")
  expect cards(tab)[1].starts_with("Vesper 36 Passed")
  tab.press_in("Mismatch against temperature", "right")
  expect cards(tab)[1] == "Vesper 36 118.0 ppm at −40 °C"
}
