import test_tabs { BrowserTab, css, open_tab, wait }
import ./reading { counts, points_of, ruler }

with test_tabs

// Scrolls down until the end of the page is in sight, or the chart is at the top of the window.
fn scroll_to(tab: BrowserTab, chart: Str) {
  tab.scroll_by(css(chart), 0.0, tab.bounding_box(css(chart)).y)
  wait(1s)
}

test "a limit ends up where the hand put it, though no glass is left to compare" {
  tab = open_tab("/")
  tab.resize(1920, 900)
  scroll_to(tab, "#map")
  (x, stiffness) = (ruler(tab, "#map", "x").pixel(3.1), ruler(tab, "#map", "y"))
  top = tab.bounding_box(css("#map")).y
  tab.point_at(css("#map"), x, stiffness.pixel(40.0))
  tab.pointer_down()
  for aim in [90.0, 91.0] {
    // A hand moves across the screen, and doesn't follow the plot if that jumps.
    jump = tab.bounding_box(css("#map")).y - top
    tab.point_at(css("#map"), x, stiffness.pixel(aim) - jump)
  }

  tab.pointer_up()
  expect tab.texts(css(".limits-note")) == ["2.00 to 4.20 g/cm³, 91 to 110 GPa"]
}

// Presses a handle that shuts out more glasses the higher it goes, and returns where that is.
fn grab(tab: BrowserTab, chart: Str) -> (F64, F64) {
  (x, y) = if chart == "#map" {
    (ruler(tab, chart, "x").pixel(3.1), ruler(tab, chart, "y").pixel(40.0))
  } else {
    points_of(tab, "#profile .bonded")[3]
  }

  tab.point_at(css(chart), x, y)
  tab.pointer_down()
  (x, y)
}

test "neither chart moves while it's dragged on, at any size of window" {
  (width, height) = each((390, 800), (1024, 768), (1366, 900), (1920, 900))
  tab = open_tab("/")
  tab.resize(width, height)
  for chart in ["#map", "#profile"] {
    scroll_to(tab, chart)
    (x, y) = grab(tab, chart)
    (place, page) = (tab.bounding_box(css(chart)), tab.bounding_box(css(".page")))
    for share in [0.5, 0.0, 1.0, 0.0] {
      tab.point_at(css(chart), x, y * share)
      expect tab.bounding_box(css(chart)) == place
    }

    expect counts(tab).starts_with("0 ")
    tab.pointer_up()

    // With no charts of finalists, the page is shorter once the drag is over.
    expect tab.bounding_box(css(".page")).height < page.height
    tab.click("Undo")
  }
}

test "whatever is pressed during a drag, none of the drag is saved until it's let go" {
  (tab, other) = (open_tab("/"), open_tab("/"))
  chart = each("#map", "#profile")
  (x, y) = grab(tab, chart)
  for (control, key) in [
    ("Maximum density", "left"),
    ("Bond at step 4", "space"),
    ("Add a step", "enter"),
    (css(".finalists li:first-child .pin"), "enter"),
  ] {
    tab.point_at(css(chart), x, y * 0.7)
    expect counts(tab) != "11 28 9"
    tab.press_in(control, key)
    expect counts(other) == "11 28 9"
  }

  tab.press("escape")
  tab.pointer_up()
  expect counts(tab) == "11 28 9" and tab.is_disabled("Undo")
}
