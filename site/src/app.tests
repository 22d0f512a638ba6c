import random
import test_tabs { BrowserTab, css, open_tab }
import ./catalog/partners { Partner }
import ./materials { MyGlass, MyPartner }
import ./model { Choices }
import ./testing/actions { enter, fill_in_glass, load, open_list, pin }
import ./testing/expected_lists { expect_lists }
import ./testing/read_back { cards, choices_on, counts, names }
import ./testing/samples { melt, melt_readings, outsized }

with test_tabs

test "the page and its three lists fit a phone, a tablet and a laptop" {
  tab = open_tab("/")
  for width in [360, 800, 1200] {
    tab.resize(width, 800)
    for list in ["Passed", "Failed", "Untested"] {
      open_list(tab, list)
      expect not tab.overflows_horizontally(css("html"))
      expect not tab.overflows_horizontally(css(".glasses"))
    }
  }
}

test "the page says whose data is made up" {
  expect open_tab("/").texts(css(".masthead p"))[0].ends_with(" The catalog's data is made up.")
}

// The places where a plain space, at which a line may break, parts a number from its unit.
fn loose_units(tab: BrowserTab) -> List<Text> {
  pieces = tab.screen().split(' ').list()
  var loose = List<Text>()
  for i in 1..pieces.size {
    is_unit = ["°C", "ppm", "g/cm³", "GPa"].any(unit => pieces[i].starts_with(unit))
    if is_unit and pieces[i - 1].bytes.last() is some(last) and last.is_digit() {
      loose.push("{pieces[i - 1]} {pieces[i]}")
    }
  }

  loose
}

test "nowhere can a line break between a number and its unit" {
  tab = open_tab("/")
  load(tab, Choices {}, pinned: ["Osprey 33", "Fulmar 40", "Vesper 36", "Juniper 49", "Egret 36"])
  tab.press_in("Maximum density", "left")
  open_list(tab, each(model.lists))
  expect loose_units(tab) == []
  tab.click(css(".glasses tbody tr:nth-child(2) .name"))
  expect loose_units(tab) == []
}

test "random use never breaks the page, and leaves the lists right for what's chosen" {
  set_time_limit(3m)
  tab = open_tab("/")
  if each(false, true) {
    my_partner = MyPartner { name: "Film", curve: Partner.polyimide.curve() }
    load(tab, Choices { my_glasses: [melt("Melt 7"), melt("Melt 8")], my_partner }, pinned: [
      "Melt 8",
    ])
  }

  for count in [60, 20] {
    tab.run_random_steps(count)

    // This closes any sheet or menu, and finishes any entry.
    tab.press("escape")
    tab.click(css("h1"))
    expect_lists(tab, choices_on(tab))
  }
}

type Edit = partner | temperature | bond | add | remove | move_up | tolerance | limit

// Random clicks seldom change the study. This makes every kind of edit twice, in a random order,
// and keeps its own record of what they should have done.
test "after any edits, the controls and the lists are the model's, and undo retraces them" {
  set_time_limit(3m)
  var rng = random.new(each(1, 2, 3))
  var edits = Edit.all[..] + Edit.all
  rng.shuffle(edit edits)

  tab = open_tab("/")
  var choices = Choices {}, earlier = List<Choices>()
  for kind in edits {
    before = copy choices
    make_edit(tab, kind, edit choices, edit rng)
    if choices != before { earlier.push(before) }
    expect choices_on(tab) == choices
    expect_lists(tab, choices)
  }

  expect_lists(open_tab("/"), choices)
  for before in earlier.reversed() {
    tab.click("Undo")
    expect choices_on(tab) == before
  }

  expect tab.is_disabled("Undo")
  expect_lists(tab, Choices {})
}

// Makes the same edit on the page and in the model.
fn make_edit(tab: BrowserTab, kind: Edit, edit choices: Choices, edit rng: random.Rng) {
  step = rng.below(choices.steps.size)
  match kind {
    :partner => {
      choices.partner = Partner.all[rng.below(Partner.all.size)]
      tab.type("Partner material", choices.partner.label)
    }
    :temperature => {
      choices.steps[step] = rng.below(650) - 70
      enter(tab, "Temperature of step {step + 1}", "{choices.steps[step]}")
    }
    :bond => {
      choices.bond = step
      tab.click("Bond at step {step + 1}")
    }
    :add => {
      choices.steps.push(20)
      tab.click("Add a step")
    }
    :remove => if step != choices.bond {
      _ = choices.steps.remove(step)
      if step < choices.bond { choices.bond -= 1 }
      tab.click("Remove step {step + 1}")
    }
    :move_up => if step > 0 and choices.steps[step - 1] != choices.steps[step] {
      choices.steps.swap(step - 1, step)
      if choices.bond == step {
        choices.bond -= 1
      } else if choices.bond == step - 1 {
        choices.bond += 1
      }

      tab.press_in(css(".steps > li:nth-child({step + 1}) > button"), "space")
      tab.press("up")
      tab.press("space")
    }
    :tolerance => {
      choices.tolerance = if rng.below(4) == 0 { none } else { 1 + rng.below(900) }
      enter(tab, "Mismatch allowed", choices.tolerance.map(ppm => "{ppm}") else "")
    }
    :limit => if rng.below(2) == 0 {
      choices.limits.min_density += 0.1
      tab.press_in("Minimum density", "shift+right")
    } else {
      choices.limits.max_stiffness -= 10
      tab.press_in("Maximum stiffness", "shift+down")
    }
  }
}

test "the widest names and figures need no sideways scrolling, in the lists, a sheet or the form" {
  set_time_limit(2m)
  tab = open_tab("/")
  tab.resize(each(360, 1280), 800)
  load(tab, outsized(), pinned: outsized().my_glasses.map(glass => glass.name))
  for list in model.lists {
    open_list(tab, list)
    for part in ["html", ".glasses", ".comparison", ".my-materials"] {
      expect not tab.overflows_horizontally(css(part))
    }
  }

  tab.click("@".repeat(30))
  expect not tab.overflows_horizontally(css(".glass-sheet"))
  tab.click("Edit")
  tab.type(
    "Readings",
    "A heading that's far wider than a phone is, even on its side\n20 {"9".repeat(60)}",
  )
  tab.click("Save")
  form = tab.bounding_box(css(".material-form"))
  expect form.x >= 0.0 and form.x + form.width <= tab.bounding_box(css("html")).width
  for part in [".material-form", "textarea"] { expect not tab.overflows_horizontally(css(part)) }
}

test "the example in README.md runs as shown" {
  set_time_limit(2m)
  tab = open_tab("/")
  expect counts(tab) == "11 28 9" and cards(tab)[0] == "Aster 33 Passed, 40.0 ppm"
  fill_in_glass(tab, readings: "")
  tab.paste("Readings", melt_readings().replace(" / ", "\n"))
  tab.click("Save")
  expect tab.texts(css(".verdict .outcome")) == ["Passed."]
  expect tab.texts(css(".figures > div"))[0] == "Worst mismatch 21.0 ppm stretched at 25 °C"
  tab.click("Close")
  expect names(tab)[0] == "Melt 7" and names(tab).size == 12

  enter(tab, "Temperature of step 5", "-55")
  expect tab.count(css(`.dot[data-tip="Melt 7: untested"]`)) == 1
  tab.click("Undo")
  for name in ["Melt 7", "Aster 33"] { pin(tab, name) }
  expect cards(tab) == ["Melt 7 Passed, 21.0 ppm", "Aster 33 Passed, 40.0 ppm"]
  tab.click("Download CSV")
  expect tab.downloads()[0].name == "glasses-for-silicon.csv"
}
