import test_tabs { BrowserTab, css, open_tab }
import ../model { Choices }
import ../testing/actions {
  enter, fill_in_glass, first_handle, lift_first_step, load, open_list, save_glass,
}
import ../testing/read_back { counts, my_materials, row_of, warnings }
import ../testing/samples { melt_summary }

with test_tabs

fn temperatures(tab: BrowserTab) -> Text {
  List.filled_by(tab.count(css(".step")), i => tab.value("Temperature of step {i + 1}")).join(" ")
}

fn span_note(tab: BrowserTab) -> Text { tab.texts(css(".span-note")).join("") }

test "a step before the bond can soften a glass, but adds no mismatch" {
  tab = open_tab("/")
  enter(tab, "Temperature of step 1", "595")
  expect span_note(tab) == "Mismatch counts over −40 to 380 °C. A glass has to stay hard at 595 °C."
  expect row_of(tab, "Aster 33").contains("40.0 ppm")
  open_list(tab, "Failed")
  expect row_of(tab, "Osprey 33").ends_with("Softens at 595 °C, and the process reaches 595 °C.")
}

test "a glass is tested once the process keeps to its measured range" {
  tab = open_tab("/")
  enter(tab, "Temperature of step 5", "19")
  expect row_of(tab, "Cirrus 33") == ""
  enter(tab, "Temperature of step 5", "20")
  expect row_of(tab, "Cirrus 33").starts_with("3 Cirrus 33 Alkali-free 33.0 ppm squeezed at 120 °C")
}

test "bonding at another step measures from there" {
  tab = open_tab("/")
  tab.click("Bond at step 4")
  expect span_note(tab).starts_with("Mismatch counts over −40 to 260 °C.")
  expect row_of(tab, "Aster 33").contains("22.0 ppm squeezed at 90 °C")
  expect tab.is_enabled("Remove step 2")
}

test "a step can be added, named and removed" {
  tab = open_tab("/")
  tab.click("Add a step")
  expect tab.is_focused("Name of step 6")
  enter(tab, "Name of step 6", " Frit seal ")
  enter(tab, "Temperature of step 6", "450")
  expect span_note(tab).starts_with("Mismatch counts over −40 to 450 °C.")
  tab.click("Remove step 1")
  expect temperatures(tab) == "380 20 260 -40 450"
  expect tab.value("Name of step 5") == "Frit seal" and tab.is_checked("Bond at step 1")
}

test "the button says when no more steps fit" {
  tab = open_tab("/")
  for _ in 0..7 { tab.click("Add a step") }
  expect tab.is_disabled("12 steps is the most")
}

test "a step that's moved after the bond counts toward the mismatch" {
  tab = open_tab("/")
  tab.press_in(css(".steps > li:first-child > button"), "space")
  tab.press("down")
  tab.press("space")
  expect temperatures(tab) == "380 520 20 260 -40" and tab.is_checked("Bond at step 1")
  expect span_note(tab).starts_with("Mismatch counts over −40 to 520 °C.")
}

const melt_listed: List<Text> = ["Melt 7 {melt_summary}"]

test "Ctrl+Z does nothing while a step is lifted, and the drop is one step to undo" {
  set_time_limit(2m)
  by_keys = each(false, true)
  tab = open_tab("/")
  fill_in_glass(tab)
  save_glass(tab)
  lift_first_step(tab, by_keys)
  tab.press("ctrl+z")
  if by_keys { tab.press("space") } else { tab.pointer_up() }
  expect temperatures(tab) == "380 20 520 260 -40"
  expect my_materials(tab, with_readings: true) == melt_listed and counts(tab) == "10 28 11"

  tab.click("Undo")
  expect temperatures(tab) == "520 380 20 260 -40" and counts(tab) == "12 28 9"
  tab.click("Undo")
  expect my_materials(tab).is_empty()
  tab.click("Redo")
  expect my_materials(tab, with_readings: true) == melt_listed
}

test "a move that's given up changes nothing, and Ctrl+Z then works again" {
  set_time_limit(2m)
  tab = open_tab("/")
  fill_in_glass(tab)
  save_glass(tab)
  lift_first_step(tab, each(false, true))
  tab.press("ctrl+z")
  tab.press("escape")
  expect temperatures(tab) == "520 380 20 260 -40"
    and my_materials(tab, with_readings: true) == melt_listed
  tab.press("ctrl+z")
  expect my_materials(tab).is_empty()
}

test "a temperature that can't be used is turned down, with the reason" {
  tab = open_tab("/")
  enter(tab, "Temperature of step 2", each("", "hot", "901", "-101", "20.5"))
  expect tab.is_visible("A temperature has to be a whole number from −100 to 900\u{a0}°C.")
  expect temperatures(tab) == "520 380 20 260 -40"
  expect counts(tab) == "11 28 9"
}

test "a temperature can have the minus sign that the page prints" {
  tab = open_tab("/")
  enter(tab, "Temperature of step 5", " −100")
  expect temperatures(tab) == "520 380 20 260 -100"
}

test "a process that never cools gets a warning, and a way to mend it" {
  tab = open_tab("/")
  tab.click("Remove step 5")
  expect tab.count(css(".caution")) == 0
  tab.click("Remove step 3")
  tab.click("Cool to 20 °C")
  expect temperatures(tab) == "520 380 260 20"
  expect tab.count(css(".caution")) == 0
}

const never_changes = "The temperature never changes after the bond, so these matches mean nothing."

test "bonding at the last, cold step gets a warning, though thirty glasses pass" {
  tab = open_tab("/")
  tab.click("Bond at step 5")
  expect counts(tab) == "30 11 7"
  expect warnings(tab) == [never_changes]
}

test "a single degree ends the warning that nothing changes" {
  tab = open_tab("/")
  load(tab, Choices { steps: [20, 20], bond: 0 })
  expect warnings(tab) == [never_changes]
  enter(tab, "Temperature of step 2", "21")
  expect warnings(tab).is_empty()
}

test "a single hot step has both warnings, and cooling mends both" {
  tab = open_tab("/")
  load(tab, Choices { steps: [380], bond: 0 })
  expect warnings(tab).size == 2 and warnings(tab)[0] == never_changes
  tab.click("Cool to 20 °C")
  expect warnings(tab).is_empty()
}

// These have holds, returns and steps before the bond, on both sides of what counts as cool.
test "every short process has just the warnings that the model gives it" {
  set_time_limit(2m)
  tab = open_tab("/")
  for pattern in 0..8 {
    steps = [1, 2, 4].map(bit => 30 + pattern / bit % 2)
    for bond in 0..3 {
      choices = Choices { steps, bond }
      load(tab, choices)
      expect warnings(tab) == model.warnings(choices)
    }
  }
}

test "a click outside the list puts a lifted step back and counts, and one inside only drops it" {
  tab = open_tab("/")
  tab.press_in(first_handle, "space")
  tab.press("down")
  tab.click("Add a step")
  expect temperatures(tab) == "520 380 20 260 -40 20"
  tab.click("Undo")
  expect temperatures(tab) == "520 380 20 260 -40" and tab.is_disabled("Undo")

  tab.press_in(first_handle, "space")
  tab.click("Bond at step 4")
  expect temperatures(tab) == "380 20 260 520 -40" and counts(tab) == "10 28 10"
  expect tab.is_checked("Bond at step 1") and tab.value("Name of step 1") == "Anodic bond"
}

test "a full process that never cools has the warning, and no button until there's room" {
  tab = open_tab("/")
  load(tab, Choices { steps: [380] + List.filled(11, 100), bond: 0 })
  expect counts(tab) == "15 28 5" and tab.count(css(".caution button")) == 0
  expect warnings(tab).size == 1 and warnings(tab)[0].starts_with("The bonded pair never cools")
  tab.click("Remove step 12")
  tab.click("Cool to 20 °C")
  expect warnings(tab).is_empty() and counts(tab) == "14 29 5"
}
