test "both ways to read a whole number take either minus sign, and no fraction" {
  for (typed, number) in [("20", 20), (" −40 ", -40), ("-40", -40), ("+5", 5)] {
    expect whole_without_point(typed) == number and whole_allowing_point(typed) == number
  }

  for typed in ["", "20.5", "20.00", "1e3", "hot"] {
    expect whole_without_point(typed) is none and whole_allowing_point(typed) is none
  }
}

test "only a material's whole numbers may have a point, or a no-break space beside them" {
  for typed in ["20.0", "20.", "\u{a0}20"] {
    expect whole_without_point(typed) is none and whole_allowing_point(typed) == 20
  }
}
