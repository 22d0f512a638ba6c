import test_tabs { BrowserTab, css, open_tab, wait }
import ./model { Choices }
import ./testing/actions { enter, first_handle, lift_first_step, load, press_last_dot }
import ./testing/read_back { choices_on, counts, my_materials }
import ./testing/rulers { ruler }
import ./testing/samples { melt }

with test_tabs

// Scrolls down until the end of the page is in sight, or the chart is at the top of the window.
fn scroll_to(tab: BrowserTab, chart: Str) {
  tab.scroll_by(css(chart), 0.0, tab.bounding_box(css(chart)).y)
  wait(1s)
}

test "a limit ends up where the hand put it, though no glass is left to compare" {
  tab = open_tab("/")
  tab.resize(1920, 900)
  scroll_to(tab, "#map")
  (x, stiffness) = (ruler(tab, "#map", "x").pixel(3.1), ruler(tab, "#map", "y"))
  top = tab.bounding_box(css("#map")).y
  tab.point_at(css("#map"), x, stiffness.pixel(40.0))
  tab.pointer_down()
  for aim in [90.0, 91.0] {
    // A hand moves across the screen, and doesn't follow the plot if that jumps.
    jump = tab.bounding_box(css("#map")).y - top
    tab.point_at(css("#map"), x, stiffness.pixel(aim) - jump)
  }

  tab.pointer_up()
  expect tab.texts(css(".limits-note")) == ["2.00 to 4.20 g/cm³, 91 to 110 GPa"]
}

// Presses a handle that shuts out more glasses the higher it goes, and returns where that is.
fn grab(tab: BrowserTab, chart: Str) -> (F64, F64) {
  if chart == "#profile" { return press_last_dot(tab) }
  (x, y) = (ruler(tab, chart, "x").pixel(3.1), ruler(tab, chart, "y").pixel(40.0))
  tab.point_at(css(chart), x, y)
  tab.pointer_down()
  (x, y)
}

test "neither chart moves while it's dragged on, at any size of window" {
  (width, height) = each((390, 800), (1024, 768), (1366, 900), (1920, 900))
  tab = open_tab("/")
  tab.resize(width, height)
  for chart in ["#map", "#profile"] {
    scroll_to(tab, chart)
    (x, y) = grab(tab, chart)
    (place, page) = (tab.bounding_box(css(chart)), tab.bounding_box(css(".page")))
    for share in [0.5, 0.0, 1.0, 0.0] {
      tab.point_at(css(chart), x, y * share)
      expect tab.bounding_box(css(chart)) == place
    }

    expect counts(tab).starts_with("0 ")
    tab.pointer_up()

    // With no charts of finalists, the page is shorter once the drag is over.
    expect tab.bounding_box(css(".page")).height < page.height
    tab.click("Undo")
  }
}

// Every way to have hold of something. A row that's lifted by the keys or a tap is put back as the
// focus leaves it.
table Hold      | needs_focus: Bool {
  limit         | false
  dot           | false
  slipped_dot   | false
  row_by_mouse  | false
  row_by_finger | false
  row_by_keys   | true
  row_by_tap    | true
}

fn take_hold(tab: BrowserTab, hold: Hold) {
  match hold {
    :limit | :dot => {
      chart = if hold == :limit { "#map" } else { "#profile" }
      (x, y) = grab(tab, chart)
      tab.point_at(css(chart), x, y * 0.7)
    }
    :slipped_dot => {
      (x, y) = press_last_dot(tab)
      tab.point_at(css("#profile"), x - 30.0, y)
    }
    :row_by_mouse | :row_by_keys => lift_first_step(tab, hold == :row_by_keys)
    :row_by_finger => {
      tab.finger_down(first_handle, 5.0, 5.0)
      tab.finger_move(css(".steps"), 10.0, 90.0)
    }
    :row_by_tap => tab.tap(first_handle)
  }
}

fn give_up(tab: BrowserTab, hold: Hold) {
  tab.press("escape")
  if hold == :row_by_finger { tab.finger_up() } else if not hold.needs_focus { tab.pointer_up() }
}

fn all_saved(tab: BrowserTab) -> List<Text?> {
  ["study", "materials"].map(key => tab.stored(:local, key))
}

const controls: List<(Text, Text)> = [
  ("Maximum density", "left"),
  ("Bond at step 4", "space"),
  ("Add a step", "enter"),
  ("Remove Melt 7", "enter"),
  (css(".finalists li:first-child .pin"), "enter"),
]

test "during a drag of any kind, no key changes what's saved or what can be undone" {
  set_time_limit(3m)
  (hold, is_let_go) = each(Hold.all.map(it => (it, false)) + [(Hold.limit, true), (Hold.dot, true)])
  tab = open_tab("/")
  my_glasses = [melt("Melt 7")][..]
  load(tab, Choices { my_glasses })
  for ppm in ["150", "160"] { enter(tab, "Mismatch allowed", ppm) }
  tab.click("Undo")
  (before, counts_before) = (all_saved(tab), counts(tab))

  take_hold(tab, hold)
  (pulled, counts_pulled) = (choices_on(tab), counts(tab))
  expect (counts_pulled != counts_before) == (hold is :limit | :dot)
  for key in ["ctrl+z", "ctrl+shift+z"] {
    tab.press(key)
    expect all_saved(tab) == before and counts(tab) == counts_pulled
  }

  if not hold.needs_focus {
    for (control, key) in controls + [("Undo", "enter"), ("Redo", "enter")] {
      tab.press_in(control, key)
      expect all_saved(tab) == before and counts(tab) == counts_pulled
    }
  }

  if is_let_go {
    tab.pointer_up()
    expect all_saved(tab) != before and choices_on(tab) == pulled
    return
  }

  give_up(tab, hold)
  expect all_saved(tab) == before and counts(tab) == counts_before
  for (key, tolerance) in [("ctrl+shift+z", 160), ("ctrl+z", 150), ("ctrl+z", 200)] {
    tab.press(key)
    expect choices_on(tab) == Choices { tolerance, my_glasses }
  }

  expect tab.is_disabled("Undo")
}

test "a drag of any kind still keeps other changes out once another tab has saved" {
  set_time_limit(3m)
  hold = each(Hold.all.filter(it => not it.needs_focus))
  tab = open_tab("/")
  take_hold(tab, hold)
  theirs = Choices { tolerance: 150, my_glasses: [melt("Melt 7")] }
  load(tab, theirs)
  for (control, key) in controls { tab.press_in(control, key) }
  give_up(tab, hold)
  expect choices_on(tab) == theirs
}

test "a drag on a chart that ends just after another tab has saved leaves that as it is" {
  tab = open_tab("/")
  take_hold(tab, each(Hold.limit, Hold.dot))
  theirs = Choices { tolerance: 150, my_glasses: [melt("Melt 7")] }
  load(tab, theirs, pinned: ["Melt 7"])
  before = all_saved(tab)
  tab.pointer_up()
  expect all_saved(tab) == before and choices_on(tab) == theirs
}

test "a press on Undo or Redo takes nothing back while a step is lifted" {
  set_time_limit(2m)
  hold = each(Hold.all.filter(it => it.needs_focus))
  tab = open_tab("/")
  for ppm in ["150", "160"] { enter(tab, "Mismatch allowed", ppm) }
  tab.click("Undo")
  before = all_saved(tab)
  for button in ["Undo", "Redo"] {
    take_hold(tab, hold)
    if hold == :row_by_tap {
      tab.finger_down(button, 10.0, 10.0)
      tab.finger_up()
    } else {
      tab.point_at(button, 10.0, 10.0)
      tab.pointer_down()
      tab.pointer_up()
    }

    expect all_saved(tab) == before
    give_up(tab, hold)
  }

  tab.click("Undo")
  expect tab.value("Mismatch allowed") == "200"
}

test "a key still works Undo after a press that put a step back and slid off the button" {
  tab = open_tab("/")
  enter(tab, "Mismatch allowed", "150")
  take_hold(tab, :row_by_keys)
  tab.hover("Undo")
  tab.pointer_down()
  tab.hover(css("h1"))
  tab.pointer_up()
  expect tab.value("Mismatch allowed") == "150"
  tab.press_in("Undo", "enter")
  expect tab.value("Mismatch allowed") == "200"
}

test "a chart stands still while a row is lifted too, and the row's drop changes nothing" {
  tab = open_tab("/")
  take_hold(tab, :limit)
  pulled = choices_on(tab)
  take_hold(tab, :row_by_keys)
  tab.point_at(css("#map"), 100.0, 20.0)
  tab.press("space")
  expect choices_on(tab) == pulled and tab.stored_keys(:local).is_empty()
  tab.press("escape")
  tab.pointer_up()
  expect choices_on(tab) == Choices {} and tab.is_disabled("Undo")
}

test "the form saves nothing during a drag, and stays open to be saved after it" {
  tab = open_tab("/")
  load(tab, Choices { my_glasses: [melt("Melt 7")] })
  before = all_saved(tab)
  take_hold(tab, :limit)
  tab.press_in("Edit Melt 7", "enter")
  for key in ["end", "0", "enter"] { tab.press(key) }
  expect all_saved(tab) == before and tab.value("Name") == "Melt 70"
  tab.pointer_up()
  tab.press_in("Name", "enter")
  expect my_materials(tab) == ["Melt 70"]
}
