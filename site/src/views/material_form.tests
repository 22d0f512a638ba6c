import csv
import json
import test_tabs { BrowserTab, css, open_tab, role }
import ../materials { Materials, MyGlass }
import ../model { Choices }
import ../rules/curve { Ppm }
import ../testing/actions {
  add_partner, enter, fill_in_glass, load, open_example, open_list, save_glass, type_readings,
}
import ../testing/expected_lists { expect_lists }
import ../testing/read_back { cards, counts, my_materials, names, problems, row_of, tally }
import ../testing/rulers { points_of, read_off, ruler }
import ../testing/samples {
  curve_of, melt, melt_readings, melt_summary, melt_with_heading, workspace_of,
}
import ../typing { Field }

with test_tabs

test "a glass that I add is ranked, plotted, compared and downloaded, and I see its sheet" {
  set_time_limit(2m)
  readings =
    each(melt_with_heading, melt_with_heading.replace(", ", "\t"), melt_readings(shift: -1000.0))
  tab = open_tab("/")
  fill_in_glass(tab, readings: readings)
  expect tally(tab)
    == "7 readings, from −50 to 400 °C. Mean expansion 3.42 ppm/°C, from 20 to 300 °C."
  tab.click("Save")
  expect tab.texts(css(".glass-sheet h2")) == ["Melt 7"]
  expect tab.texts(css(".figures > div"))[2] == "Greatest squeeze 2.4 ppm at 240 °C"
  expect tab.texts(css(".ranges > div"))[2] == "Stays hard below 971 °C"
  tab.click("Close")
  expect counts(tab) == "12 28 9"
  expect tab.texts(css(".glasses tbody tr"))[..2] == [
    "1 Melt 7 My glass 21.0 ppm stretched at 25 °C 2.45 74",
    "2 Aster 33 Alkali-free 40.0 ppm squeezed at 90 °C 2.52 86",
  ]
  expect cards(tab)[0] == "Melt 7 Passed, 21.0 ppm"
  expect_lists(tab, Choices { my_glasses: [melt("Melt 7")] })

  tab.click("Download CSV")
  rows = csv.rows(tab.downloads()[0].text(), ',')
  expect rows[1][..5] == ["Melt 7", "My glass", "Passed", "21.0", "25"] and rows[50] == [""]
  expect rows[1][12] == "3.42"
}

test "an edited glass is judged afresh" {
  tab = open_tab("/")
  load(tab, Choices { my_glasses: [melt("Melt 7")] })
  tab.click("Edit Melt 7")
  tab.type("Readings", tab.value("Readings").replace("-50, -170\n", ""))
  save_glass(tab)
  open_list(tab, "Untested")
  expect counts(tab) == "11 28 10" and names(tab)[0] == "Melt 7"
  expect row_of(tab, "Melt 7")
    == "Melt 7 My glass at least 21.0 ppm stretched at 25 °C "
      + "Measured from 25 to 400 °C, but the process needs −40 to 380 °C."

  tab.click("Undo")
  tab.click(css(`.dot[data-tip="Melt 7: passed"]`))
  tab.click("Edit")
  tab.type(Field.softening.label, "520")
  save_glass(tab)
  open_list(tab, "Failed")
  expect counts(tab) == "11 29 9"
  expect row_of(tab, "Melt 7")
    == "Melt 7 My glass — Softens at 520 °C, and the process reaches 520 °C."
}

test "a copy of an untested glass can be measured further, and the original stays as it was" {
  set_time_limit(2m)
  tab = open_tab("/")
  open_list(tab, "Untested")
  original = row_of(tab, "Cirrus 33")
  tab.click("Cirrus 33")
  expect not tab.is_visible("Edit")
  tab.click("Copy")
  expect tally(tab)
    == "63 readings, from 20 to 640 °C. Mean expansion 3.33 ppm/°C, from 20 to 300 °C."
  expect tab.is_focused("Name")
  expect tab.value("Readings").starts_with("20, 0\n30, 30\n")
  tab.type("Name", "Cirrus B")
  save_glass(tab)
  expect names(tab)[..2] == ["Cirrus 33", "Cirrus B"]
  expect row_of(tab, "Cirrus B") == original.replace("33 Alkali-free", "B My glass")

  tab.click("Edit Cirrus B")
  tab.type("Readings", tab.value("Readings") + "−45; −170")
  save_glass(tab)
  expect row_of(tab, "Cirrus 33") == original and counts(tab) == "12 28 9"
  open_list(tab, "Passed")
  expect row_of(tab, "Cirrus B")
    == "1 Cirrus B My glass 33.0 ppm squeezed at 120 °C also stretched 4.9 ppm 2.39 89"
}

test "a copy of a partner counts once it's chosen, and stays chosen under a new name" {
  set_time_limit(2m)
  tab = open_tab("/")
  open_example(tab, :carrier)
  enter(tab, "Temperature of step 5", "-20")
  tab.click("Copy a partner")
  tab.click(role(:menuitem, "Polyimide"))
  expect tab.value("Readings").starts_with("0, 0\n")
  tab.type("Name", "Cold film")
  tab.type("Readings", tab.value("Readings") + "-25 -58")
  tab.click("Save")
  expect counts(tab) == "0 3 45"
  expect tab.texts(css("#partner option"))[7..] == ["Stainless steel", "Cold film"]

  tab.type("Partner material", "Cold film")
  expect counts(tab) == "5 33 10" and names(tab)[..3] == ["Alder 34", "Aster 33", "Mallow 36"]
  expect tab.texts(css(".glasses .two-lines > span"))[..3]
    == ["156.0 ppm", "171.0 ppm", "173.6 ppm"]
  expect row_of(tab, "Mallow 36").contains("stretched at −20 °C")

  enter(tab, "Temperature of step 5", "-26")
  open_list(tab, "Untested")
  shortfall = "was measured from −25 to 460 °C, but the process needs −26 to 430 °C."
  expect counts(tab) == "0 3 45" and row_of(tab, "Aster 33").ends_with(" Cold film {shortfall}")

  tab.click("Remove Cold film")
  expect tab.is_visible(
    "Cold film is the chosen partner, so it can't be removed. Choose another first."
  )
  tab.click("Edit Cold film")
  tab.type("Name", "Film B")
  tab.click("Save")
  expect tab.value("Partner material") == "mine-Film B"
  expect row_of(tab, "Aster 33").ends_with(" Film B {shortfall}")
  tab.click("Undo")
  expect tab.value("Partner material") == "mine-Cold film"
}

// Bonds at 400 °C to a partner that never changes its length, and cools to 2 °C.
fn open_flat(glass: Str, readings: Str) -> BrowserTab {
  tab = open_tab("/")
  load(tab, Choices { steps: [400, 2], bond: 0 })
  add_partner(tab, "Flat")
  tab.type("Partner material", "Flat")
  fill_in_glass(tab, name: glass, readings: readings)
  tab.click("Save")
  tab.click(css(".glass-sheet .pin"))
  tab
}

test "a dip of one degree fails a glass, and each of its lines reaches it" {
  tab = open_flat("Melt 7", "0, 0 / 122, 0 / 123, -250 / 124, 0 / 400, 0")
  expect tab.texts(css(".verdict")) == ["Failed. Mismatch is over 200 ppm."]
  expect tab.texts(css(".figures > div"))[0] == "Worst mismatch 250.0 ppm stretched at 123 °C"
  tab.click("Close")
  for (chart, dip) in [("#expansion", -250), ("#mismatch", 250)] {
    line = points_of(tab, "{chart} .trace[data-color] polyline")
    expect line.map(point => read_off(tab, chart, point))
      == [(2, 0), (122, 0), (123, dip), (124, 0), (400, 0)]
  }

  tab.click("Step by step")
  heights = ruler(tab, "#history", "y")
  expect points_of(tab, "#history polyline").map(point => heights.value(point.1).abs().round())
    == [0.0, 0.0, 250.0, 0.0, 0.0]
}

test "a half goes toward the longer, from any zero" {
  tab = open_flat("Melt 7", each("0, 0 / 400, 10", "0, -100 / 400, -90"))
  expect tab.texts(css(".verdict .outcome")) == ["Passed."]
  expect tab.texts(css(".figures > div"))[0] == "Worst mismatch 9.9 ppm stretched at 2 °C"
}

test "a glass and its partner can have the same name, and each has its line" {
  tab = open_flat("Flat", "0, 0 / 400, 10")
  expect tab.count(css(`#expansion .trace[data-name="Flat"]`)) == 2
}

fn typed_in(tab: BrowserTab) -> List<Text> { Field.all.map(field => tab.value(field.label)) }

test "what's wrong is said at its field, nothing is saved, and the form stays as I typed it" {
  set_time_limit(2m)
  tab = open_tab("/")
  fill_in_glass(tab)
  whole_temperature = "needs a whole temperature from −100 to 900 °C."
  cases: List<(Field, Text, Text)> = [
    (:name, " aster 33 ", "Another glass has that name."),
    (:name, "", "A name has to have 1 to 30 characters."),
    (:density, "4.21", "The density has to be from 2.00 to 4.20 g/cm³, with two decimals at most."),
    (:stiffness, "39", "The stiffness has to be a whole number from 40 to 110 GPa."),
    (:softening, "2001", "The softening point has to be a whole number from 0 to 2000 °C."),
    (:readings, "20, 0", "There have to be two readings or more."),
    (:readings, "20, 0\n\n100, 250\n20, 5", "Line 4, “20, 5”, repeats the temperature of line 1."),
    (:readings, "20, 0\n100, 1,250", "Line 2, “100, 1,250”, has to have exactly two numbers."),
    (:readings, "20.5, 0\n100, 250", "Line 1, “20.5, 0”, {whole_temperature}"),
    (
      :readings,
      "20, 0\n100, 0.025",
      "Line 2, “100, 0.025”, needs a change of length within ±100000 ppm, with one decimal at most.",
    ),
    (:readings, "20, 0\n901, 3000", "Line 2, “901, 3000”, {whole_temperature}"),
    (:readings, "20, 0\noops\n100, 250", "Line 2, “oops”, has to have exactly two numbers."),
  ]
  for (field, wrong, problem) in cases {
    right = tab.value(field.label)
    tab.type(field.label, wrong)
    typed = typed_in(tab)
    tab.click("Save")
    expect problems(tab) == [problem] and tab.is_focused(field.label) and typed_in(tab) == typed
    expect tab.stored_keys(:local).is_empty()
    tab.type(field.label, right)
  }

  expect problems(tab) == []
  save_glass(tab)
  expect counts(tab) == "12 28 9"
}

test "a click outside the form leaves it open, and Cancel saves nothing" {
  tab = open_tab("/")
  fill_in_glass(tab)
  tab.point_at(css(".material-form"), -30.0, 50.0)
  tab.pointer_down()
  tab.pointer_up()
  expect tab.is_visible(role(:dialog, "Add a glass")) and tab.value("Name") == "Melt 7"
  tab.click("Cancel")
  expect tab.count(css(".material-form")) == 0 and tab.stored_keys(:local).is_empty()
}

test "a partner's form is refused in the same way, and names the first five bad lines" {
  tab = open_tab("/")
  add_partner(tab, "KOVAR", readings: "20 0{" / 1 2 3".repeat(7)}")
  expect tally(tab) == "1 reading, at 20 °C, and 7 lines to mend."
  expect problems(tab)[0] == "Another partner has that name."
  expect problems(tab)[5..]
    == ["Line 6, “1 2 3”, has to have exactly two numbers.", "There's a mistake on 2 more lines."]
  expect tab.stored_keys(:local).is_empty()
}

test "a glass can take its own name in other capitals, and a reading at every degree" {
  tab = open_tab("/")
  load(tab, Choices { my_glasses: [melt("Melt 7")] })
  tab.click("Edit Melt 7")
  tab.type("Name", "MELT 7")
  curve = curve_of(List.filled_by(1001, i => (i - 100, Ppm.units(i * 33 + i % 7))))
  tab.type("Readings", "")
  tab.paste("Readings", curve.readings.reversed().map(it => "{it.celsius}\t{it.ppm}").join("\n"))
  expect tally(tab)
    == "1001 readings, from −100 to 900 °C. Mean expansion 3.30 ppm/°C, from 20 to 300 °C."
  save_glass(tab)
  tab.reload()
  expect_lists(tab, Choices { my_glasses: [MyGlass { ..melt("MELT 7"), curve }] })
}

test "a 21st glass and an 11th partner are refused, even if another tab took the last place" {
  set_time_limit(2m)
  (tab, other) = (open_tab("/"), open_tab("/"))
  var mine = Materials()
  for i in 1..20 { mine.save_glass(melt("Glass {i}"), none) }
  for i in 1..=10 {
    mine.save_partner(MyPartner { name: "Film {i}", curve: melt("A").curve }, none)
  }

  tab.store(:local, "materials", json.encode(mine))
  tab.click("Add a partner")
  expect tab.is_visible("You can have 10 partners of your own. Remove one first.")
  expect tab.count(css(".material-form")) == 0

  fill_in_glass(tab)
  fill_in_glass(other, name: "Glass 20")
  save_glass(other)
  no_room = "You can have 20 glasses of your own. Remove one first."
  other.click("Copy Glass 20")
  expect other.is_visible(no_room) and other.count(css(".material-form")) == 0
  tab.click("Save")
  expect problems(tab) == [no_room] and tab.value("Name") == "Melt 7" and counts(other) == "31 28 9"
}

test "what I typed isn't lost if another tab removes the glass that I'm editing" {
  (tab, other) = (open_tab("/"), open_tab("/"))
  fill_in_glass(tab)
  save_glass(tab)
  tab.click("Edit Melt 7")
  tab.type(Field.stiffness.label, "80")
  other.click("Remove Melt 7")
  tab.click("Save")
  expect problems(tab) == [changed_elsewhere]
  expect counts(other) == "11 28 9"
  save_glass(tab)
  expect row_of(other, "Melt 7").ends_with("2.45 80")
}

const changed_elsewhere =
  "Another tab has changed, renamed or removed it. Save again to add it as a new one."

test "a form that's left open doesn't save over another glass that has taken its name" {
  set_time_limit(2m)
  (tab, other) = (open_tab("/"), open_tab("/"))
  fill_in_glass(tab)
  save_glass(tab)
  tab.click("Edit Melt 7")
  typed = typed_in(tab)
  other.click("Edit Melt 7")
  other.type("Name", "Melt 7 old")
  save_glass(other)
  fill_in_glass(other, readings: "-60, 0 / 200, 800 / 500, 1900")
  save_glass(other)

  both: List<Text> = ["Melt 7 old {melt_summary}", "Melt 7 3 readings, from −60 to 500 °C"]
  for problem in [changed_elsewhere, "Another glass has that name."] {
    tab.click("Save")
    expect my_materials(other, with_readings: true) == both
    expect problems(tab) == [problem] and typed_in(tab) == typed
  }

  tab.type("Name", "Melt 8")
  save_glass(tab)
  expect my_materials(other, with_readings: true) == both + ["Melt 8 {melt_summary}"]
}

test "a reading that another tab adds to a partner stops a save, and other changes don't" {
  set_time_limit(2m)
  (tab, other) = (open_tab("/"), open_tab("/"))
  add_partner(tab, "Base", readings: "-60, 0 / 500, 1900")
  tab.click("Edit Base")
  type_readings(tab, "-60, 0 / 500, 2000")
  other.click("Edit Base")
  type_readings(other, "-60, 0 / 500, 1900 / 200, 800")
  other.click("Save")
  tab.click("Save")
  expect problems(tab) == [changed_elsewhere]

  tab.click("Cancel")
  tab.click("Edit Base")
  expect tab.value("Readings") == "-60, 0\n200, 800\n500, 1900\n"
  type_readings(tab, "-60, 0 / 200, 800 / 500, 2000")
  fill_in_glass(other)
  save_glass(other)
  enter(other, "Mismatch allowed", "150")
  tab.click("Save")
  expect tab.count(css(".material-form")) == 0 and tab.value("Mismatch allowed") == "150"
  expect my_materials(other, with_readings: true)
    == ["Melt 7 {melt_summary}", "Base 3 readings, from −60 to 500 °C"]
  other.click("Edit Base")
  expect other.value("Readings") == "-60, 0\n200, 800\n500, 2000\n"
}

test "any change to a glass stops its form's save, even one that this tab hasn't heard of" {
  set_time_limit(2m)
  original = melt("Melt 7")
  tab = open_tab("/")
  is_heard = each(true, false)
  for changed in [
    melt("MELT 7"),
    MyGlass { ..original, density: 2.46 },
    MyGlass { ..original, stiffness: 75 },
    MyGlass { ..original, softens_at: 972 },
    MyGlass { ..original, curve: curve_of([(0, 0.0), (400, 0.0)]) },
  ] {
    load(tab, Choices { my_glasses: [original] })
    tab.click("Edit Melt 7")
    theirs = json.encode(workspace_of(Choices { my_glasses: [changed] }).mine)
    tab.store(:local, "materials", theirs, is_heard: is_heard)
    tab.click("Save")
    expect problems(tab) == [changed_elsewhere] and tab.stored(:local, "materials") == theirs
    tab.click("Cancel")
  }
}

test "a name that differs only in its spaces is taken, unless it's the material's own" {
  set_time_limit(2m)
  tab = open_tab("/")
  fill_in_glass(tab)
  for name in ["Aster  33", "aster\u{a0}33"] {
    tab.type("Name", name)
    tab.click("Save")
    expect problems(tab) == ["Another glass has that name."]
  }

  tab.type("Name", "Aster33")
  save_glass(tab)
  add_partner(tab, "Cold steel")
  add_partner(tab, "cold  steel")
  expect problems(tab) == ["Another partner has that name."]
  tab.click("Cancel")
  tab.click("Edit Cold steel")
  tab.type("Name", "cold  steel")
  tab.click("Save")
  expect my_materials(tab, with_readings: true)
    == ["Aster33 {melt_summary}", "cold steel 2 readings, from 0 to 400 °C"]
}

test "a whole number may end in .0 in the form, but not in a field of the study" {
  set_time_limit(2m)
  tab = open_tab("/")
  fill_in_glass(tab, readings: melt_readings().replace("25, 0 /", "25.0, 0 /"))
  tab.type(Field.stiffness.label, "74.0")
  tab.type(Field.softening.label, "971.0")
  save_glass(tab)
  expect row_of(tab, "Melt 7") == "1 Melt 7 My glass 21.0 ppm stretched at 25 °C 2.45 74"
  expect counts(tab) == "12 28 9"

  enter(tab, "Temperature of step 5", "20.0")
  expect tab.is_visible("A temperature has to be a whole number from −100 to 900\u{a0}°C.")
  enter(tab, "Mismatch allowed", "150.0")
  expect tab.is_visible("Allow a whole number from 1 to 20000\u{a0}ppm, or leave it blank.")
  expect tab.value("Temperature of step 5") == "-40" and tab.value("Mismatch allowed") == "200"
}

test "another tab's change is said before anything else that's wrong, and the rest comes next" {
  set_time_limit(2m)
  (tab, other) = (open_tab("/"), open_tab("/"))
  fill_in_glass(tab)
  save_glass(tab)
  tab.click("Edit Melt 7")
  tab.type(Field.density.label, "9")
  other.click("Edit Melt 7")
  other.type(Field.stiffness.label, "75")
  save_glass(other)

  tab.click("Save")
  expect problems(tab) == [changed_elsewhere] and tab.is_visible(role(:dialog, "Add a glass"))
  tab.click("Save")
  expect problems(tab) == [
    "Another glass has that name.",
    "The density has to be from 2.00 to 4.20 g/cm³, with two decimals at most.",
  ]
  expect row_of(other, "Melt 7").ends_with("2.45 75")
}

test "a copy of my partner has its readings in order and no name, and isn't chosen" {
  tab = open_tab("/")
  add_partner(tab, "Base", readings: "500, 1900.5 / -60, 0")
  tab.click("Copy Base")
  expect tab.is_visible(role(:dialog, "Add a partner")) and tab.value("Name") == ""
  expect tab.value("Readings") == "-60, 0\n500, 1900.5\n"
  tab.type("Name", "Aster 33")
  tab.click("Save")
  expect my_materials(tab, with_readings: true)
    == ["Base", "Aster 33"].map(name => "{name} 2 readings, from −60 to 500 °C")
  expect tab.value("Partner material") == "silicon"
}
