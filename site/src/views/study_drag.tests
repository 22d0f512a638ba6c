import test_tabs { BrowserTab, css, open_tab, wait }
import ./reading { ruler }

with test_tabs

// Scrolls down until the end of the page is in sight, or the chart is at the top of the window.
fn scroll_to(tab: BrowserTab, chart: Str) {
  tab.scroll_by(css(chart), 0.0, tab.bounding_box(css(chart)).y)
  wait(1s)
}

test "a limit ends up where the hand put it, though no glass is left to compare" {
  tab = open_tab("/")
  tab.resize(1920, 900)
  scroll_to(tab, "#map")
  (x, stiffness) = (ruler(tab, "#map", "x").pixel(3.1), ruler(tab, "#map", "y"))
  top = tab.bounding_box(css("#map")).y
  tab.point_at(css("#map"), x, stiffness.pixel(40.0))
  tab.pointer_down()
  for aim in [90.0, 91.0] {
    // A hand moves across the screen, and doesn't follow the plot if that jumps.
    jump = tab.bounding_box(css("#map")).y - top
    tab.point_at(css("#map"), x, stiffness.pixel(aim) - jump)
  }

  tab.pointer_up()
  expect tab.texts(css(".limits-note")) == ["2.00 to 4.20 g/cm³, 91 to 110 GPa"]
}
