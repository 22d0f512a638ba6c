import test_tabs { BrowserTab, css, open_tab }
import ./reading { number_in, ruler }

with test_tabs

// Where a glass's dot is, as read from the axes.
fn place_of(tab: BrowserTab, tip: Str) -> Text {
  dot = `.dot[data-tip="TIP"]`.replace("TIP", tip)
  density = ruler(tab, "#map", "x").value(number_in(tab, dot, "cx"))
  stiffness = ruler(tab, "#map", "y").value(number_in(tab, dot, "cy"))
  "{density.to_fixed(2)} {stiffness.to_fixed(1)}"
}

test "each glass has a dot at its density and stiffness, in its list's color" {
  tab = open_tab("/")
  expect place_of(tab, "Mallow 36: passed") == "3.33 77.0"
  expect place_of(tab, "Vole 72: failed") == "3.91 56.0"
  expect place_of(tab, "Plover 58: untested") == "4.01 101.0"
  expect Outcome.all.map(outcome => tab.count(css(".dot.{outcome.name}"))) == [11, 28, 9]
}
