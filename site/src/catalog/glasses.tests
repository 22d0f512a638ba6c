import ../rules/limits { Limits }

test "each glass has a name of its own" {
  expect all.size == 48
  expect Set.of(all.map(glass => glass.name)).size == all.size
}

test "each composition adds up" {
  for glass in all { expect glass.composition.sum(part => part.percent) == 100 }
}

test "every glass is on the plot of density and stiffness" {
  for glass in all { expect Limits {}.admits(glass) }
}

test "each curve covers just the range that the catalog gives, and ends before the glass softens" {
  for i, entry in csv.decode<Entry>(source, ',') {
    measured = all[i].curve.measured()
    expect (measured.low, measured.high) == (entry.measured_from, entry.measured_to)
    expect measured.high < entry.softens_at
  }
}

test "each glass has the figures on its line of the catalog" {
  for i, cells in csv.rows(source, ',')[1..] {
    glass = all[i]
    expect "{glass.name},{glass.family},{glass.density},{glass.stiffness},{glass.softens_at}"
      == cells[..5].join(",")
    expect glass.composition.map(part => "{part.percent}") == cells[9..]
  }
}
