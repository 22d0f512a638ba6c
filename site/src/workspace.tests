import json
import ./examples { Example }
import ./materials { Refusal }
import ./rules/finalists { Pin }
import ./testing/samples { curve_of, melt }

// Has my glasses A, B and C.
fn with_pins(pinned: [Text]) -> Workspace {
  var mine = Materials(), study = Example.microdisplay.study()
  for name in ["A", "B", "C"] { mine.save_glass(melt(name), none) }
  for name in pinned { expect study.pins.toggle(name) }
  Workspace(study, mine)
}

fn my_names(workspace: Workspace) -> Text { workspace.mine.glasses.map(it => it.name).join(" ") }

test "a renamed glass keeps its place and its pin" {
  var workspace = with_pins(["Iris 36", "B", "A"])
  workspace.save_glass(melt("Z"), melt("B"))
  expect my_names(workspace) == "A Z C"
  expect workspace.study.pins.all
    == [Pin { name: "Iris 36", color: 0 }, Pin { name: "Z", color: 1 }, Pin { name: "A", color: 2 }]
}

test "removing a glass frees its pin alone, and the catalog's can't be removed" {
  var workspace = with_pins(["B", "Iris 36"])
  for name in ["B", "Iris 36"] { workspace.remove_glass(name) }
  expect my_names(workspace) == "A C"
  expect workspace.study.pins.all == [Pin { name: "Iris 36", color: 1 }]
}

test "no two glasses share a name, whatever the capitals" {
  var workspace = with_pins([])
  workspace.save_glass(melt("Écume"), none)
  for name in ["aster 33", "b", "éCUME", "E\u{301}cume"] {
    expect workspace.save_glass(melt(name), none) fails Refusal.name_taken
    expect workspace.save_glass(melt(name), melt("A")) fails Refusal.name_taken
  }

  workspace.save_glass(melt("a"), melt("A"))
  expect my_names(workspace) == "a B C Écume"
}

test "a 21st glass is refused, though the 20 can still be edited" {
  var workspace = with_pins([])
  for i in 4..=20 { workspace.save_glass(melt("Melt {i}"), none) }
  expect workspace.save_glass(melt("Melt 21"), none) fails Refusal.too_many
  workspace.save_glass(melt("Melt 21"), melt("Melt 20"))
  expect workspace.save_glass(melt("Melt 22"), melt("Melt 20")) fails Refusal.outdated
}

test "a pin that names no glass is freed" {
  expect with_pins(["Lost", "A"]).study.pins.all == [Pin { name: "A", color: 1 }]
}

test "saved materials that break a rule aren't read" {
  saved = json.encode(with_pins([]).mine)
  expect json.try_decode<Materials>(saved) == with_pins([]).mine
  for (good, bad) in [(`"B"`, `"a"`), (`"B"`, `"Iris 36"`), ("2.45", "4.21"), ("-50", "401")] {
    expect json.try_decode<Materials>(saved.replace(good, bad)) is none
  }
}

fn film(name: Str) -> MyPartner { MyPartner { name, curve: curve_of([(0, 0.0), (400, 0.0)]) } }

// Has my partners A and B, and my glasses too.
fn choosing(chosen: Str) -> Workspace {
  var mine = with_pins([]).mine
  for name in ["A", "B"] { mine.save_partner(film(name), none) }
  Workspace(Study { ..Example.window.study(), partner: :mine(chosen) }, mine)
}

test "the chosen partner follows its own new name and no other's, and can't be removed" {
  var workspace = choosing("A")
  workspace.save_partner(film("Y"), film("A"))
  workspace.save_partner(film("A"), film("B"))
  workspace.save_partner(film("B"), none)
  expect workspace.study.partner == :mine("Y")
  expect not workspace.remove_partner("Y") and workspace.remove_partner("A")
  expect workspace.mine.all_partners()[7..].map(it => it.label()) == ["Stainless steel", "Y", "B"]
}

test "a partner can share a name with a glass, but not with a partner, and there are 10 at most" {
  var workspace = choosing("A")
  for name in ["stainless STEEL", "b"] {
    expect workspace.save_partner(film(name), none) fails Refusal.name_taken
    expect workspace.save_partner(film(name), film("A")) fails Refusal.name_taken
  }

  workspace.save_partner(film("Aster 33"), none)
  for i in 4..=10 { workspace.save_partner(film("Film {i}"), none) }
  expect workspace.save_partner(film("Film 11"), none) fails Refusal.too_many
  workspace.save_partner(film("FILM 10"), film("Film 10"))
}

test "a study whose partner is gone keeps the rest" {
  expect choosing("Lost").study == Study { ..Example.window.study(), partner: :catalog(:silicon) }
}

// All of Unicode's white space.
const spaces: List<Char> = [
  ' ', '\u{a0}', '\t', '\n', '\u{b}', '\u{c}', '\r', '\u{85}', '\u{1680}', '\u{2000}', '\u{2001}',
  '\u{2002}', '\u{2003}', '\u{2004}', '\u{2005}', '\u{2006}', '\u{2007}', '\u{2008}', '\u{2009}',
  '\u{200a}', '\u{2028}', '\u{2029}', '\u{202f}', '\u{205f}', '\u{3000}',
]

type Space = Int where 0 <= it < 25
type Gap = List<Space> where it.size <= 3

// A way to write a name of two words.
data Spelling { gap: Gap, is_in_capitals: Bool }

fn Spelling.of_words(self, first: Str, second: Str) -> Text {
  name = "{first}{@gap.map(space => "{spaces[space]}").join("")}{second}"
  if @is_in_capitals { name.upper_ascii() } else { name }
}

test "a name is taken just when another has the same words, however they're spaced" (
  theirs: Spelling,
  ours: Spelling,
  is_an_edit: Bool,
) {
  var mine = choosing("A").mine
  mine.save_glass(melt(theirs.of_words("Cold", "one")), none)
  mine.save_partner(film(theirs.of_words("Cold", "one")), none)
  (is_parted, is_twin) = (not ours.gap.is_empty(), ours.gap.is_empty() == theirs.gap.is_empty())

  for (name, is_taken) in [
    (ours.of_words("Aster", "33"), is_parted),
    (ours.of_words("Cold", "one"), is_twin),
  ] {
    var tried = copy mine
    original = if is_an_edit { some(melt("A")) } else { none }
    if is_taken {
      expect tried.save_glass(melt(name), original) fails Refusal.name_taken
    } else {
      expect tried.save_glass(melt(name), original) succeeds
    }
  }

  for (name, is_taken) in [
    (ours.of_words("Stainless", "steel"), is_parted),
    (ours.of_words("Cold", "one"), is_twin),
  ] {
    var tried = copy mine
    original = if is_an_edit { some(film("A")) } else { none }
    if is_taken {
      expect tried.save_partner(film(name), original) fails Refusal.name_taken
    } else {
      expect tried.save_partner(film(name), original) succeeds
    }
  }
}

test "every kind of white space is a space in a name, and no other look-alike is the same" {
  mine = Materials()
  for space in spaces { expect mine.is_glass_name_taken("Aster{space}33", none) }
  for name in ["\u{410}ster 33", "Aster \u{200b}33", "Aster\u{feff}33", "Aster \u{ff13}3"] {
    expect not mine.is_glass_name_taken(name, none)
  }
}

test "my materials that were saved as each other's twins still open" {
  var mine = choosing("A").mine
  mine.save_glass(melt("C d"), melt("A"))
  mine.save_partner(film("C d"), film("A"))
  twins = json.encode(mine).replace(`"B"`, `"c  D"`)
  expect json.try_decode<Materials>(twins).map(it => json.encode(it)) == twins
}
