import test_tabs { BrowserTab, css, in_row, open_tab, role }
import ../catalog/partners { Partner }
import ../model { Choices }
import ../rules/limits { Limits }
import ../testing/actions { enter, load, open_example, open_list }
import ../testing/expected_lists { expect_lists }
import ../testing/read_back { counts, names, row_of }
import ../testing/samples { kovar_study, melt }

with test_tabs

test "the glasses that pass are ranked by their worst mismatch" {
  tab = open_tab("/")
  expect counts(tab) == "11 28 9"
  expect tab.texts(css(".glasses tbody tr")) == [
    "1 Aster 33 Alkali-free 40.0 ppm squeezed at 90 °C 2.52 86",
    "2 Osprey 33 Borosilicate 48.0 ppm squeezed at 110 °C also stretched 16.0 ppm 2.28 61",
    "3 Alder 34 Aluminosilicate 63.0 ppm stretched at −40 °C 2.56 78",
    "4 Birch 35 Alkali-free 66.0 ppm stretched at −40 °C 2.43 85",
    "5 Garnet 31 Alkali-free 95.0 ppm squeezed at 10 °C 2.64 81",
    "6 Kestrel 33 Borosilicate 104.0 ppm squeezed at 120 °C 2.26 67",
    "7 Mallow 36 Barium crown 139.0 ppm stretched at −40 °C 3.33 77",
    "8 Iris 36 Alkali-free 152.0 ppm stretched at −40 °C 2.39 79",
    "9 Dunlin 37 Alkali-free 155.0 ppm stretched at −40 °C 2.38 70",
    "10 Dipper 37 Aluminosilicate 163.0 ppm stretched at −40 °C 2.78 89",
    "11 Larch 29 Borosilicate 182.0 ppm squeezed at 50 °C 2.38 56",
  ]
}

test "a glass that fails says why, and the nearest miss comes first" {
  tab = open_tab("/")
  open_list(tab, "Failed")
  expect names(tab)[..3] == ["Fulmar 40", "Heron 45", "Yew 18"]
  expect row_of(tab, "Fulmar 40")
    == "Fulmar 40 Alkali-free 286.0 ppm stretched at −40 °C Mismatch is over 200 ppm."
  expect row_of(tab, "Vesper 36")
    == "Vesper 36 Sealing — Softens at 485 °C, and the process reaches 520 °C."
}

test "an untested glass says which measurements it has" {
  tab = open_tab("/")
  open_list(tab, "Untested")
  expect row_of(tab, "Cirrus 33")
    == "Cirrus 33 Alkali-free at least 33.0 ppm squeezed at 120 °C "
      + "Measured from 20 to 640 °C, but the process needs −40 to 380 °C."
  expect row_of(tab, "Egret 36")
    == "Egret 36 Alkali-free — Measured from −60 to 300 °C, but the process needs −40 to 380 °C."
}

test "the untested are ranked by what's known, and say if that's already too much" {
  tab = open_tab("/")
  open_list(tab, "Untested")
  expect names(tab).join(", ")
    == "Cirrus 33, Juniper 49, Umber 52, Gannet 100, Egret 36, Merlin 36, Cedar 92, Jasper 73, Plover 58"
  expect figures(tab) == [
    "at least 33.0 ppm squeezed at 120 °C",
    "at least 562.0 ppm stretched at 0 °C",
    "at least 644.0 ppm stretched at 20 °C",
    "at least 2424.0 ppm stretched at 20 °C",
    "—",
    "—",
    "—",
    "—",
    "—",
  ]
  expect names(tab).filter(name => row_of(tab, name).ends_with("Mismatch is already over 200 ppm."))
    == ["Juniper 49", "Umber 52", "Gannet 100"]
}

fn figures(tab: BrowserTab) -> List<Text> { tab.texts(css(".glasses tbody tr > :nth-child(2)")) }

test "an untested glass that's just at the allowance isn't over it, and stays untested if it is" {
  tab = open_tab("/")
  open_list(tab, "Untested")
  enter(tab, "Mismatch allowed", "33")
  expect row_of(tab, "Cirrus 33").ends_with("the process needs −40 to 380 °C.")
  enter(tab, "Mismatch allowed", "32")
  expect row_of(tab, "Cirrus 33").ends_with("−40 to 380 °C. Mismatch is already over 32 ppm.")
}

test "what's known stops where the partner's measurements do" {
  tab = open_tab("/")
  open_example(tab, :carrier)
  enter(tab, "Temperature of step 5", "-20")
  expect counts(tab) == "0 3 45"
  open_list(tab, "Untested")
  expect names(tab)[..3] == ["Alder 34", "Mallow 36", "Iris 36"]
  expect figures(tab)[..3] == [
    "at least 156.0 ppm stretched at 430 °C",
    "at least 160.0 ppm stretched at 0 °C",
    "at least 170.0 ppm stretched at 0 °C",
  ]
}

test "a glass that was measured only at the bond has no strain so far" {
  tab = open_tab("/")
  load(tab, Choices { steps: [300, 400], bond: 0 })
  open_list(tab, "Untested")
  expect row_of(tab, "Egret 36")
    .starts_with("Egret 36 Alkali-free at least 0.0 ppm no strain so far")
}

test "each glass is on exactly one list, whatever the partner" {
  partner = each("Silicon", "Kovar", "Polyimide")
  tab = open_tab("/")
  tab.type("Partner material", partner)
  var listed = List<Text>()
  for outcome in Outcome.all {
    open_list(tab, outcome.label)
    listed.append(names(tab))
  }

  expect listed.size == 48 and Set.of(listed).size == 48
}

test "another partner has other matches" {
  tab = open_tab("/")
  tab.type("Partner material", "Kovar")
  expect counts(tab) == "2 37 9"
  expect row_of(tab, "Kelp 50") == "1 Kelp 50 Barium crown 134.0 ppm stretched at 150 °C 3.24 79"
}

test "a squeezed glass says if it's also stretched" {
  tab = open_tab("/")
  open_example(tab, :window)
  expect row_of(tab, "Kelp 50")
    == "2 Kelp 50 Barium crown 130.0 ppm squeezed at −55 °C also stretched 61.0 ppm 3.24 79"
  expect row_of(tab, "Quill 50") == "4 Quill 50 Sealing 195.0 ppm squeezed at −55 °C 2.41 62"
}

test "an untested glass that's squeezed says if it's also stretched where it was measured" {
  tab = open_tab("/")
  open_example(tab, :window)
  open_list(tab, "Untested")
  for (name, figure) in [
    ("Umber 52", "at least 111.0 ppm squeezed at 410 °C also stretched at least 80.0 ppm"),
    ("Juniper 49", "at least 132.0 ppm squeezed at 0 °C"),
  ] {
    expect row_of(tab, name).contains(" {figure} Measured from")
    tab.click(name)
    expect tab.texts(css(".figures > div"))[0] == "Worst mismatch {figure}"
    tab.click("Close")
  }
}

test "the partner's curve isn't extended either" {
  tab = open_tab("/")
  tab.type("Partner material", "Polyimide")
  expect counts(tab) == "0 11 37"
  open_list(tab, "Untested")
  expect row_of(tab, "Aster 33")
    .ends_with("Polyimide was measured from 0 to 460 °C, but the process needs −40 to 380 °C.")
}

test "when both curves fall short, the reason names both" {
  tab = open_tab("/")
  tab.type("Partner material", "Polyimide")
  open_list(tab, "Untested")
  expect row_of(tab, "Cirrus 33")
    == "Cirrus 33 Alkali-free at least 74.0 ppm squeezed at 250 °C also stretched at least 8.0 ppm "
      + "Measured from 20 to 640 °C, but the process needs −40 to 380 °C. 1 more fault"
  tab.click(in_row("Cirrus 33", "1 more fault"))
  expect tab.texts(css(".verdict")).join("")
    == "Untested. Measured from 20 to 640 °C, but the process needs −40 to 380 °C. "
      + "Polyimide was measured from 0 to 460 °C, but the process needs −40 to 380 °C."
}

test "the mismatch allowed decides what passes, and a blank allows any" {
  tab = open_tab("/")
  enter(tab, "Mismatch allowed", "48")
  expect names(tab) == ["Aster 33", "Osprey 33"]
  enter(tab, "Mismatch allowed", "39")
  expect counts(tab) == "0 39 9"
  expect tab.is_visible("No glass passes. The other two lists say why.")
  enter(tab, "Mismatch allowed", "")
  expect counts(tab) == "28 11 9"
}

test "an allowance that makes no sense changes nothing" {
  typed = each("-5", "0", "lots", "1.5")
  tab = open_tab("/")
  enter(tab, "Mismatch allowed", typed)
  expect tab.is_visible("Allow a whole number from 1 to 20000\u{a0}ppm, or leave it blank.")
  expect tab.value("Mismatch allowed") == "200"
  expect counts(tab) == "11 28 9"
}

test "sorting by another column keeps each glass's rank" {
  tab = open_tab("/")
  tab.click(role(:button, "GPa"))
  expect tab.texts(css(".glasses tbody tr"))[0].starts_with("11 Larch 29")
}

const box = Limits { min_density: 2.4, max_density: 3.0, min_stiffness: 60, max_stiffness: 80 }

// Here a glass can have five faults.
const crowded = Choices { partner: :polyimide, steps: [559, 20], bond: 0, limits: box }

// The height of each row, and the room that the table has for them under its headings.
fn heights(tab: BrowserTab) -> (List<F64>, F64) {
  rows = tab.bounding_boxes(css(".glasses tbody tr"))
  table = tab.bounding_box(css(".glasses"))
  (rows.map(row => row.height), table.y + table.height - rows[0].y)
}

test "long reasons leave room for four rows, and every fault is a click away" {
  tab = open_tab("/")
  tab.resize(1280, 800)
  load(tab, crowded)
  open_list(tab, "Failed")
  (rows, room) = heights(tab)
  expect rows[..4].sum() <= room
  expect tab.texts(css(".glasses tbody tr:first-child strong"))
    == ["Softens at 525 °C, and the process reaches 559 °C."]

  tab.click(in_row("Kestrel 33", "3 more faults"))
  expect tab.texts(css(".verdict")) == [
    "Failed. Softens at 525 °C, and the process reaches 559 °C. "
      + "Measured from −80 to 510 °C, but the process needs 20 to 559 °C. "
      + "Polyimide was measured from 0 to 460 °C, but the process needs 20 to 559 °C. Too light.",
  ]
}

test "on a laptop, any four rows of any list fit, and the deciding fault stands out" {
  set_time_limit(3m)
  tab = open_tab("/")
  tab.resize(1280, 800)
  partner = each(Partner.silicon, Partner.polyimide, Partner.gallium_arsenide)
  for (bond, coldest) in [(380, -40), (300, 20), (559, 20), (610, -100)] {
    for limits in [Limits {}, box] {
      choices = Choices { partner, steps: [bond, coldest], bond: 0, tolerance: 100, limits }
      load(tab, choices)
      for list in model.lists {
        expected = model.ranking(choices).filter(row => row.list == list)
        if expected.is_empty() { continue }
        open_list(tab, list)
        (rows, room) = heights(tab)
        expect rows.all(height => height * 4.0 <= room)
        expect tab.texts(css(".glasses tbody strong"))
          == expected.filter_map(row => row.faults.first().map(it => Text(it)))
      }
    }
  }
}

// A reason's lines are 15.6 pixels apart.
test "on a phone, a reason has its row's width, and takes four lines at most" {
  tab = open_tab("/")
  tab.resize(360, 800)
  for choices in [
    kovar_study,
    crowded,
    Choices { partner: :gallium_arsenide, steps: [610, -100], bond: 0 },
  ] {
    load(tab, choices)
    for list in ["Failed", "Untested"] {
      open_list(tab, list)
      rows = tab.bounding_boxes(css(".glasses tbody tr"))
      reasons = tab.bounding_boxes(css(".glasses tbody .wrap"))
      expect reasons.size == rows.size
      for i, reason in reasons {
        expect reason.width == rows[i].width and reason.height < 4.5 * 15.6
      }
    }
  }
}

// Nothing was measured down to −100 °C on polyimide, so they're all on one list.
test "all 20 of my glasses are listed, and in ties they follow the catalog's in the order added" {
  my_glasses = List.filled_by(20, i => melt("Melt {20 - i}"))
  choices = each(
    Choices { my_glasses },
    Choices { partner: :polyimide, steps: [-1, -100], bond: 0, my_glasses },
  )
  tab = open_tab("/")
  load(tab, choices)
  expect_lists(tab, choices)
}
