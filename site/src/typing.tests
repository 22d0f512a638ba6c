import ./catalog/glasses
import ./examples { Example }
import ./testing/samples { melt }

test "an unchanged copy of any glass in the catalog has its figures and its readings" {
  for original in glasses.all {
    expect Typing.of_glass(original).parse().glass()?.glass()
      == Glass { ..original, family: "My glass", composition: [] }
  }
}

test "a name is counted in characters, without its outer spaces" {
  expect Typing { name: "\u{a0} {"é".repeat(30)}\t" }.parse().name == Name.of("é".repeat(30))
  expect Typing { name: "é".repeat(30) }.parse().name is not none
  for name in ["", " \u{a0}", "x".repeat(31)] { expect Typing { name }.parse().name is none }
}

test "each figure can be at either end of its range, and no further or finer" {
  densities = ["2", " 4.2 ", "1.99", "4.21", "2.455", "2,45", ""]
  expect densities.filter_map(density => read_density(density)?.units) == [200, 420]

  stiffnesses = ["40", "110", "39", "111", "74.5", ""]
  expect stiffnesses.filter_map(stiffness => read_stiffness(stiffness)) == [40, 110]

  points = ["0", "2000", "−1", "2001", "971.5", ""]
  expect points.filter_map(softens_at => read_softening_point(softens_at)) == [0, 2000]
}

test "a field has a problem just when the save is refused, and then nothing changes" {
  var workspace = Workspace(Example.microdisplay.study(), Materials())
  for name in ["A", "B"] { workspace.save_glass(melt(name), none) }
  before = copy workspace
  subject = each(Subject.glass(none), Subject.glass(melt("A")), Subject.partner(none))
  good = Typing { ..Typing.of_glass(melt("A").glass()), name: each("New", "a", "b", "Kovar", "") }
  typing = each(
    good,
    Typing { ..good, density: "9" },
    Typing { ..good, stiffness: "39" },
    Typing { ..good, softens_at: "" },
    Typing { ..good, readings: "20, 0" },
    Typing { ..good, readings: "20, 0\n20, 1\n30, 2" },
  )
  if typing.parse().problems(subject, workspace.mine).is_empty() {
    expect typing.parse().save(subject, edit workspace) == typing.name and workspace != before
  } else {
    expect typing.parse().save(subject, edit workspace) fails Unreadable {} | Refusal.name_taken
    expect workspace == before
  }
}
