import test_tabs { BrowserTab, css, open_tab, wait }
import ../charts/plot { Point }
import ../testing/actions { open_list }
import ../testing/read_back { counts, names, row_of }
import ../testing/rulers { number_in, ruler }

with test_tabs

// Where a glass's dot is, as read from the axes.
fn place_of(tab: BrowserTab, tip: Str) -> Text {
  dot = `.dot[data-tip="TIP"]`.replace("TIP", tip)
  density = ruler(tab, "#map", "x").value(number_in(tab, dot, "cx"))
  stiffness = ruler(tab, "#map", "y").value(number_in(tab, dot, "cy"))
  "{density.to_fixed(2)} {stiffness.to_fixed(1)}"
}

test "each glass has a dot at its density and stiffness, in its list's color" {
  tab = open_tab("/")
  expect place_of(tab, "Mallow 36: passed") == "3.33 77.0"
  expect place_of(tab, "Vole 72: failed") == "3.91 56.0"
  expect place_of(tab, "Plover 58: untested") == "4.01 101.0"
  expect Outcome.all.map(outcome => tab.count(css(".dot.{outcome.name}"))) == [11, 28, 9]
}

fn pixel_of(tab: BrowserTab, density: F64, stiffness: F64) -> (F64, F64) {
  (ruler(tab, "#map", "x").pixel(density), ruler(tab, "#map", "y").pixel(stiffness))
}

fn point_at(tab: BrowserTab, density: F64, stiffness: F64) {
  (x, y) = pixel_of(tab, density, stiffness)
  tab.point_at(css("#map"), x, y)
}

// Drags from one density and stiffness to another, and doesn't let go.
fn start_drag(tab: BrowserTab, from: (F64, F64), to: (F64, F64)) {
  point_at(tab, from.0, from.1)
  tab.pointer_down()
  point_at(tab, to.0, to.1)
}

fn drag(tab: BrowserTab, from: (F64, F64), to: (F64, F64)) {
  start_drag(tab, from, to)
  tab.pointer_up()
}

fn limits_note(tab: BrowserTab) -> Text { tab.texts(css(".limits-note")).join("") }

const no_limits = "Drag an edge, or draw a box."

test "dragging an edge narrows the ranking as it goes, and the glasses shut out say why" {
  tab = open_tab("/")
  start_drag(tab, (4.2, 75.0), (3.0, 75.0))
  expect counts(tab) == "10 29 9"
  point_at(tab, 2.43, 50.0)
  tab.pointer_up()
  drag(tab, (2.1, 40.0), (2.1, 67.0))
  expect limits_note(tab) == "2.00 to 2.43 g/cm³, 67 to 110 GPa"
  expect names(tab) == ["Birch 35", "Kestrel 33", "Iris 36", "Dunlin 37"]
  open_list(tab, "Failed")
  expect row_of(tab, "Aster 33").ends_with("°C Too dense.")
  expect row_of(tab, "Osprey 33").ends_with("°C also stretched 16.0 ppm Too flexible.")
  expect row_of(tab, "Fulmar 40").ends_with("°C Mismatch is over 200 ppm. Too dense.")
}

test "a box can be drawn in any direction, and a corner moves two edges" {
  tab = open_tab("/")
  drag(tab, (3.0, 100.0), (2.3, 72.0))
  expect limits_note(tab) == "2.30 to 3.00 g/cm³, 72 to 100 GPa"
  drag(tab, (3.0, 100.0), (2.6, 85.0))
  expect limits_note(tab) == "2.30 to 2.60 g/cm³, 72 to 85 GPa"
  expect names(tab) == ["Alder 34", "Birch 35", "Iris 36"]
  open_list(tab, "Failed")
  expect row_of(tab, "Aster 33").ends_with("°C Too stiff.")
  expect row_of(tab, "Kestrel 33").ends_with("°C Too light. Too flexible.")
  tab.click("Clear limits")
  expect limits_note(tab) == no_limits and counts(tab) == "11 28 9"
}

test "a glass that softens or is untested says that it's shut out too" {
  tab = open_tab("/")
  drag(tab, (4.2, 75.0), (3.0, 75.0))
  open_list(tab, "Failed")
  expect row_of(tab, "Raven 89")
    .ends_with("— Softens at 420 °C, and the process reaches 520 °C. Too dense.")
  open_list(tab, "Untested")
  expect row_of(tab, "Plover 58").ends_with("but the process needs −40 to 380 °C. Too dense.")
}

test "an edge that's dragged past the opposite one, and off the plot, still leaves a box" {
  tab = open_tab("/")
  drag(tab, (2.0, 75.0), (3.0, 75.0))
  drag(tab, (4.2, 75.0), (1.5, 75.0))
  expect limits_note(tab) == "2.00 to 3.00 g/cm³, 40 to 110 GPa"
}

test "a whole drag is one step to undo" {
  tab = open_tab("/")
  start_drag(tab, (4.2, 75.0), (3.0, 75.0))
  point_at(tab, 2.5, 75.0)
  tab.pointer_up()
  tab.click("Undo")
  expect limits_note(tab) == no_limits and tab.is_disabled("Undo")
}

test "Escape gives up a drag" {
  tab = open_tab("/")
  start_drag(tab, (4.2, 75.0), (3.0, 75.0))
  tab.press("escape")
  point_at(tab, 2.5, 75.0)
  tab.pointer_up()
  expect limits_note(tab) == no_limits and tab.is_disabled("Undo")
}

test "a click on the plot draws no box" {
  tab = open_tab("/")
  drag(tab, (3.0, 55.0), (3.0, 55.0))
  expect limits_note(tab) == no_limits
}

test "a finger can drag an edge, and a touch that's interrupted changes nothing" {
  tab = open_tab("/")
  (from, to) = (pixel_of(tab, 4.2, 75.0), pixel_of(tab, 3.0, 75.0))
  tab.finger_down(css("#map"), from.0, from.1)
  tab.finger_move(css("#map"), to.0, to.1)
  expect counts(tab) == "10 29 9"
  tab.cancel_touch()
  expect counts(tab) == "11 28 9" and tab.is_disabled("Undo")
}

test "the arrow keys move an edge, as far as the opposite one" {
  tab = open_tab("/")
  tab.press_in("Maximum density", "left")
  tab.press("shift+left")
  tab.press_in("Maximum stiffness", "down")
  tab.focus("Minimum stiffness")
  for _ in 0..8 { tab.press("shift+up") }
  expect limits_note(tab) == "2.00 to 4.09 g/cm³, 109 to 109 GPa"
}

test "the box is drawn at its limits" {
  tab = open_tab("/")
  drag(tab, (3.0, 100.0), (2.3, 72.0))
  (x, y) = (ruler(tab, "#map", "x"), ruler(tab, "#map", "y"))
  outline = tab.attribute(css(".limit-box"), "d") else ""
  numbers = outline.replace("M", "").replace("Z", "").replace("H", " ").replace("V", " ")
  [left, top, right, bottom, _] =
    numbers.words().list().filter_map(it => it.to_float()) else panic("the box has four sides")
  expect [x.value(left), x.value(right), y.value(bottom), y.value(top)].map(it => it.to_fixed(2))
    == ["2.30", "3.00", "72.00", "100.00"]
}

test "what another tab saves during a drag isn't lost" {
  (tab, other) = (open_tab("/"), open_tab("/"))
  start_drag(tab, (4.2, 75.0), (3.5, 75.0))
  other.type("Partner material", "Kovar")
  point_at(tab, 3.0, 75.0)
  tab.pointer_up()
  expect names(tab) == ["Bramble 53"] and names(other) == ["Bramble 53"]
}

test "a finger that rests on the plot leaves the limits alone" {
  tab = open_tab("/")
  drag(tab, (4.2, 75.0), (3.0, 75.0))
  (x, y) = pixel_of(tab, 3.5, 60.0)
  tab.finger_down(css("#map"), x, y)
  wait(1s)
  tab.finger_up()
  expect limits_note(tab) == "2.00 to 3.00 g/cm³, 40 to 110 GPa"
}

// In pixels. A press may be on the axes, and a slip may go either way.
type Across = Int where 0 <= it <= 400
type Down = Int where 0 <= it <= 300
type Slip = Int where -4 <= it <= 4

fn box_drawn(before: Limits, from: (Int, Int), to: (Int, Int)) -> Limits {
  pull = Pull {
    held: Grip { edges: [], limits: before },
    from: Point { x: F64(from.0), y: F64(from.1) },
    to: Point { x: F64(to.0), y: F64(to.1) },
  }

  limits_after(pull, plot_for(Extent { width: 400.0, height: 300.0 }))
}

test "a slip of the hand never replaces the limits" (x: Across, y: Down, slip: (Slip, Slip)) {
  before = Limits { max_density: 3.0 }
  expect box_drawn(before, (x, y), (x + slip.0, y + slip.1)) == before
}

test "a box that's drawn has room in it, and any fair-sized one is kept" (
  from: (Across, Down),
  to: (Across, Down),
) {
  box = box_drawn(Limits {}, (from.0, from.1), (to.0, to.1))
  expect box.min_density < box.max_density and box.min_stiffness < box.max_stiffness

  // The plot itself is from 42 to 388 across, and from 10 to 262 down.
  (x, y) = (from.0.clamp(42, 374), from.1.clamp(10, 248))
  expect box_drawn(Limits {}, (x, y), (x + 14, y + 14)) != Limits {}
}

test "Escape gives up a drag, though an arrow key was pressed on the way" {
  tab = open_tab("/")
  start_drag(tab, (4.2, 75.0), (3.0, 75.0))
  tab.press("left")
  tab.press("escape")
  tab.pointer_up()
  expect limits_note(tab) == no_limits
}
