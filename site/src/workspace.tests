import json
import ./examples { Example }
import ./materials { Refusal }
import ./rules/curve { curve_of }
import ./rules/finalists { Pin }

// The ticket's Melt 7, under any name.
pub fn melt(name: Str) -> MyGlass {
  curve = curve_of([
    (25, 0.0), (100, 225.0), (175, 480.5), (250, 755.0), (325, 1040.0), (400, 1340.0),
    (-50, -170.0),
  ])
  MyGlass { name, density: 2.45, stiffness: 74, softens_at: 971, curve }
}

// Has my glasses A, B and C.
fn with_pins(pinned: [Text]) -> Workspace {
  var mine = Materials(), study = Example.microdisplay.study()
  for name in ["A", "B", "C"] { mine.save_glass(melt(name), none) }
  for name in pinned { expect study.pins.toggle(name) }
  Workspace(study, mine)
}

fn my_names(workspace: Workspace) -> Text { workspace.mine.glasses.map(it => it.name).join(" ") }

test "a renamed glass keeps its place and its pin" {
  var workspace = with_pins(["Iris 36", "B", "A"])
  workspace.save_glass(melt("Z"), melt("B"))
  expect my_names(workspace) == "A Z C"
  expect workspace.study.pins.all
    == [Pin { name: "Iris 36", color: 0 }, Pin { name: "Z", color: 1 }, Pin { name: "A", color: 2 }]
}

test "removing a glass frees its pin alone, and the catalog's can't be removed" {
  var workspace = with_pins(["B", "Iris 36"])
  for name in ["B", "Iris 36"] { workspace.remove_glass(name) }
  expect my_names(workspace) == "A C"
  expect workspace.study.pins.all == [Pin { name: "Iris 36", color: 1 }]
}

test "no two glasses share a name, whatever the capitals" {
  var workspace = with_pins([])
  workspace.save_glass(melt("Écume"), none)
  for name in ["aster 33", "b", "éCUME", "E\u{301}cume"] {
    expect workspace.save_glass(melt(name), none) fails Refusal.name_taken
    expect workspace.save_glass(melt(name), melt("A")) fails Refusal.name_taken
  }

  workspace.save_glass(melt("a"), melt("A"))
  expect my_names(workspace) == "a B C Écume"
}

test "a 21st glass is refused, though the 20 can still be edited" {
  var workspace = with_pins([])
  for i in 4..=20 { workspace.save_glass(melt("Melt {i}"), none) }
  expect workspace.save_glass(melt("Melt 21"), none) fails Refusal.too_many
  workspace.save_glass(melt("Melt 21"), melt("Melt 20"))
  expect workspace.save_glass(melt("Melt 22"), melt("Melt 20")) fails Refusal.gone
}

test "a pin that names no glass is freed" {
  expect with_pins(["Lost", "A"]).study.pins.all == [Pin { name: "A", color: 1 }]
}

test "saved materials that break a rule aren't read" {
  saved = json.encode(with_pins([]).mine)
  expect json.try_decode<Materials>(saved) == with_pins([]).mine
  for (good, bad) in [(`"B"`, `"a"`), (`"B"`, `"Iris 36"`), ("2.45", "4.21"), ("-50", "401")] {
    expect json.try_decode<Materials>(saved.replace(good, bad)) is none
  }
}

fn film(name: Str) -> MyPartner { MyPartner { name, curve: curve_of([(0, 0.0), (400, 0.0)]) } }

// Has my partners A and B, and my glasses too.
fn choosing(chosen: Str) -> Workspace {
  var mine = with_pins([]).mine
  for name in ["A", "B"] { mine.save_partner(film(name), none) }
  Workspace(Study { ..Example.window.study(), partner: :mine(chosen) }, mine)
}

test "the chosen partner follows its own new name and no other's, and can't be removed" {
  var workspace = choosing("A")
  workspace.save_partner(film("Y"), film("A"))
  workspace.save_partner(film("A"), film("B"))
  workspace.save_partner(film("B"), none)
  expect workspace.study.partner == :mine("Y")
  expect not workspace.remove_partner("Y") and workspace.remove_partner("A")
  expect workspace.mine.all_partners()[7..].map(it => it.label()) == ["Stainless steel", "Y", "B"]
}

test "a partner can share a name with a glass, but not with a partner, and there are 10 at most" {
  var workspace = choosing("A")
  for name in ["stainless STEEL", "b"] {
    expect workspace.save_partner(film(name), none) fails Refusal.name_taken
    expect workspace.save_partner(film(name), film("A")) fails Refusal.name_taken
  }

  workspace.save_partner(film("Aster 33"), none)
  for i in 4..=10 { workspace.save_partner(film("Film {i}"), none) }
  expect workspace.save_partner(film("Film 11"), none) fails Refusal.too_many
  workspace.save_partner(film("FILM 10"), film("Film 10"))
}

test "a study whose partner is gone keeps the rest" {
  expect choosing("Lost").study == Study { ..Example.window.study(), partner: :catalog(:silicon) }
}
