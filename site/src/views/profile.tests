import random
import test_tabs { BrowserTab, css, open_tab }
import ../model { Choices }
import ../testing/actions { enter, load, open_list, press_last_dot }
import ../testing/read_back { choices_on, counts, row_of }
import ../testing/rulers { number_in, points_of, ruler }

with test_tabs

fn temperatures_along(tab: BrowserTab, line: Str) -> Text {
  degrees = ruler(tab, "#profile", "y")
  points_of(tab, "#profile {line}").map(point => degrees.value(point.1).to_fixed(0)).join(" ")
}

test "the profile draws the steps up to the bond, and then those where mismatch counts" {
  tab = open_tab("/")
  expect temperatures_along(tab, ".unbonded") == "520 380"
  expect temperatures_along(tab, ".bonded") == "380 20 260 -40"

  top = number_in(tab, "#profile .band", "y")
  bottom = top + number_in(tab, "#profile .band", "height")
  expect [top, bottom].map(y => ruler(tab, "#profile", "y").value(y).to_fixed(0)) == ["380", "-40"]
}

test "dragging a step changes its temperature, in round numbers and within the scale" {
  tab = open_tab("/")
  degrees = ruler(tab, "#profile", "y")
  (x, _) = press_last_dot(tab)
  tab.point_at(css("#profile"), x, degrees.pixel(18.0))
  expect tab.value("Temperature of step 5") == "20" and counts(tab) == "12 31 5"
  tab.point_at(css("#profile"), x, degrees.pixel(1100.0))
  tab.pointer_up()
  expect temperatures_along(tab, ".bonded") == "380 20 260 900" and counts(tab) == "0 48 0"
  tab.click("Undo")
  expect tab.value("Temperature of step 5") == "-40"
}

// Presses the last step's dot, moves so far from there each time, and lets go.
fn drag_last_dot(tab: BrowserTab, moves: [(F64, F64)]) {
  (x, y) = press_last_dot(tab)
  for (right, down) in moves { tab.point_at(css("#profile"), x + right, y + down) }
  tab.pointer_up()
}

test "a sideways slip leaves a step's temperature alone, and a drag that comes back rounds it" {
  tab = open_tab("/")
  field = "Temperature of step 5"
  enter(tab, field, "-44")
  drag_last_dot(tab, [(-30.0, -2.0)])
  expect tab.value(field) == "-44" and counts(tab) == "10 27 11"
  open_list(tab, "Untested")
  expect row_of(tab, "Iris 36").starts_with("Iris 36")
  tab.click("Undo")
  expect tab.value(field) == "-40"

  enter(tab, field, "-44")
  drag_last_dot(tab, [(0.0, -20.0), (0.0, 0.0)])
  expect tab.value(field) == "-40" and counts(tab) == "11 28 9"
}

// Each path wanders sideways within 4 pixels of the press's height, strays once to one side of the
// limit or the other, and comes back.
test "on any path, a step stays as it was until the pointer has been 5 pixels up or down" {
  set_time_limit(3m)
  by_finger = each(false, true)
  var rng = random.new(if by_finger { 1 } else { 2 })
  tab = open_tab("/")
  (chart, degrees) = (css("#profile"), ruler(tab, "#profile", "y"))
  for stray in [4, 5, -4, -5, 0, -9] {
    celsius = rng.below(60) * 10 + 1 + rng.below(9)
    load(tab, Choices { steps: [520, 380, celsius, 260, -40] })
    dot = points_of(tab, "#profile .bonded")[1]
    (x, y) = (dot.0.round(), dot.1.round())
    if by_finger {
      tab.finger_down(chart, x, y)
    } else {
      tab.point_at(chart, x, y)
      tab.pointer_down()
    }

    var is_moving = false
    for down in [rng.below(9) - 4, rng.below(9) - 4, stray, rng.below(9) - 4, 0] {
      to = (x + F64((20 + rng.below(80)) * (rng.below(2) * 2 - 1)), y + F64(down))
      if by_finger { tab.finger_move(chart, to.0, to.1) } else { tab.point_at(chart, to.0, to.1) }
      is_moving = is_moving or down.abs() >= 5
      shown = choices_on(tab).steps[2]
      if is_moving {
        // It's rounded to a whole degree, and then to the nearest ten.
        aim = F64(celsius) + F64(down) * degrees.value_per_pixel
        expect shown % 10 == 0 and (F64(shown) - aim).abs() <= 5.5
      } else {
        expect shown == celsius
      }
    }

    if by_finger { tab.finger_up() } else { tab.pointer_up() }
    expect tab.is_enabled("Undo") == is_moving
  }
}

test "at 900 °C the word “bond” is whole, and clear of the heading" {
  set_time_limit(2m)
  tab = open_tab("/")
  tab.resize(each(1280, 360), 800)
  for (count, bond) in [(5, 0), (5, 4), (12, 0), (12, 11)] {
    load(tab, Choices { steps: List.filled_by(count, i => if i == bond { 900 } else { 20 }), bond })
    [word, heading, panel] = [".stop text", ".process > header", ".process"].map(
      it => tab.bounding_box(css(it))
    ) else panic("there are three")
    expect word.y > heading.y + heading.height
    expect word.x > panel.x and word.x + word.width < panel.x + panel.width
  }
}
