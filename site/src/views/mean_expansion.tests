import test_tabs { BrowserTab, css, open_tab, role }
import ../examples { Example }
import ../materials { MyGlass, MyPartner }
import ../model { Choices }
import ../rules/curve { Ppm }
import ../testing/actions { fill_in_glass, load, open_example, open_list, type_readings }
import ../testing/read_back { counts, problems, tally }
import ../testing/samples { curve_of, melt, melt_readings, melt_summary }

with test_tabs

fn partners_note(tab: BrowserTab) -> Text { tab.texts(css("#partner ~ .hint")).join("") }

fn sentence(mean: Str) -> Text { "Mean expansion {mean} ppm/°C, from 20 to 300 °C." }

const no_mean = "No mean expansion, since the readings don't cover 20 to 300 °C."

// Expects the open sheet to end its figures with this mean, and closes it.
fn expect_on_sheet(tab: BrowserTab, mean: Str) {
  expect tab.texts(css(".figures > :last-child")) == ["Mean expansion {mean} ppm/°C 20 to 300 °C"]
  tab.click("Close")
}

fn open_sheet(tab: BrowserTab, list: Str, name: Str) {
  open_list(tab, list)
  tab.click(name)
}

test "the first example has the partner's and each glass's, whatever list it's on" {
  set_time_limit(2m)
  tab = open_tab("/")
  expect partners_note(tab)
    == "Backplanes for microdisplays. Measured from −80 to 800 °C. {sentence("3.34")}"
  expect counts(tab) == "11 28 9"
  expect tab.texts(css(".glasses tbody tr"))[0].starts_with("1 Aster 33 Alkali-free 40.0 ppm")
  expect not tab.has_text(css(".results"), "ppm/°C")
  for (list, name, mean) in [
    ("Passed", "Aster 33", "3.28"),
    ("Passed", "Osprey 33", "3.33"),
    ("Failed", "Wren 5", "0.51"),
    ("Untested", "Egret 36", "3.55"),
  ] {
    open_sheet(tab, list, name)
    expect_on_sheet(tab, mean)
  }

  open_sheet(tab, "Failed", "Sable 105")
  expect tab.texts(css(".verdict"))[0].starts_with("Failed. Softens at 460 °C")
  expect tab.texts(css(".figures > div"))[0] == "Worst mismatch —"
  expect_on_sheet(tab, "10.50")
}

test "another study has its own partner's, and the glasses' are as before" {
  set_time_limit(2m)
  (example, mean) =
    each((Example.window, "5.09"), (Example.carrier, "3.06"), (Example.watch, "9.10"))
  tab = open_tab("/")
  open_example(tab, example)
  expect partners_note(tab).ends_with(sentence(mean))
  if example != :window { return }
  open_sheet(tab, "Failed", "Aster 33")
  expect_on_sheet(tab, "3.28")
  tab.click("Sable 105")
  expect_on_sheet(tab, "10.50")
}

test "a material that wasn't measured from 20 to 300 °C has none, and says why" {
  curve = curve_of([each((21, 0.0), (-50, 0.0)), (299, 900.0)])
  tab = open_tab("/")
  load(tab, Choices {
    my_glasses: [MyGlass { ..melt("Short"), curve }],
    my_partner: MyPartner { name: "Foil", curve },
  })

  expect partners_note(tab).ends_with("to 299 °C. {no_mean}")
  open_sheet(tab, "Untested", "Short")
  expect tab.texts(css(".figures > :last-child"))
    == ["Mean expansion — the readings don't cover 20 to 300 °C"]
}

test "my glass has the same in the form and on its sheet, from any zero, and it follows an edit" {
  set_time_limit(2m)
  (shift, before, after) = each((Ppm(0.0), "1040", "1082"), (Ppm(-1000.0), "40", "82"))
  tab = open_tab("/")
  fill_in_glass(tab, readings: melt_readings(shift: shift))
  expect tally(tab) == "{melt_summary}. {sentence("3.42")}"
  tab.click("Save")
  expect_on_sheet(tab, "3.42")

  tab.click("Edit Melt 7")
  tab.type("Readings", tab.value("Readings").replace("325, {before}", "325, {after}"))
  expect tally(tab).ends_with(sentence("3.52"))
  tab.click("Save")
  expect_on_sheet(tab, "3.52")
  tab.click("Undo")
  tab.click(css(".glasses .name", text: "Melt 7"))
  expect_on_sheet(tab, "3.42")
}

test "a partner's form goes by the readings that are counted" {
  set_time_limit(2m)
  tab = open_tab("/")
  tab.click("Add a partner")
  expect tally(tab) == "No readings."
  tab.type("Name", "Foil")
  for bad in ["oops", "400, 900", "300, 1.25"] {
    type_readings(tab, "0, 0 / 400, 1800 / {bad}")
    expect tally(tab) == "2 readings, from 0 to 400 °C, and 1 line to mend. {sentence("4.50")}"
    tab.click("Save")
    expect problems(tab).size == 1 and tab.stored_keys(:local).is_empty()
  }

  type_readings(tab, "0, 0 / 400, 1800")
  expect tally(tab) == "2 readings, from 0 to 400 °C. {sentence("4.50")}"
  tab.click("Save")
  tab.type("Partner material", "Foil")
  expect partners_note(tab) == "My partner. Measured from 0 to 400 °C. {sentence("4.50")}"

  tab.click("Copy a partner")
  tab.click(role(:menuitem, "Silicon"))
  expect tally(tab).ends_with(sentence("3.34"))
}

test "a half goes toward the greater, and zero has no sign" {
  set_time_limit(2m)
  tab = open_tab("/")
  fill_in_glass(tab)
  for (at_300, mean) in [
    ("1.4", "0.01"), ("1.3", "0.00"), ("−1.4", "0.00"), ("−1.5", "−0.01"), ("−140", "−0.50"),
  ] {
    type_readings(tab, "0, 0 / 20, 0 / 300, {at_300} / 400, 9")
    expect tally(tab).ends_with(sentence(mean))
  }

  tab.click("Save")
  expect_on_sheet(tab, "−0.50")
}

test "readings that give no mean expansion can still be saved" {
  tab = open_tab("/")
  fill_in_glass(tab, readings: "25, 0 / 400, 1340")
  expect tally(tab) == "2 readings, from 25 to 400 °C. {no_mean}"
  tab.click("Save")
  expect counts(tab) == "11 28 10"
}

fn expect_whole(tab: BrowserTab, part: Str) {
  (figure, around) = (tab.bounding_box(css("{part} .unbroken")), tab.bounding_box(css(part)))
  expect figure.height < 24.0 and figure.x + figure.width <= around.x + around.width
  expect not tab.overflows_horizontally(css(part)) and not tab.overflows_horizontally(css("html"))
}

test "on a phone, the widest figure stays on one line, and nothing scrolls sideways" {
  set_time_limit(2m)
  curve = curve_of([(20, 100_000.0), (300, -100_000.0)])
  tab = open_tab("/")
  load(tab, Choices {
    my_glasses: [MyGlass { ..melt("Steep"), curve }],
    my_partner: MyPartner { name: "Foil", curve },
  })

  widths = [360, 380, 400, 420, 440, 460, 480]
  open_sheet(tab, "Untested", "Steep")
  for width in widths {
    tab.resize(width, 800)
    for part in ["#partner ~ .hint", ".glass-sheet"] { expect_whole(tab, part) }
  }

  tab.click("Edit")
  expect tally(tab).ends_with(sentence("−714.29"))
  for width in widths {
    tab.resize(width, 800)
    expect_whole(tab, ".material-form")
  }
}
