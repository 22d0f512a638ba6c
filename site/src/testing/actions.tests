// What tests do on the page.
import json
import test_tabs { BrowserTab, css }
import ../examples { Example }
import ../model { Choices }
import ../typing { Field }
import ./rulers { points_of }
import ./samples { melt_with_heading, workspace_of }

// Puts a whole study and my materials on the page at once, as if another tab had saved them.
pub fn load(tab: BrowserTab, choices: Choices, pinned: [Text] = [], step_name: Str = "") {
  workspace = workspace_of(choices, pinned: pinned, step_name: step_name)
  tab.store(:local, "materials", json.encode(workspace.mine))
  tab.store(:local, "study", json.encode(workspace.study))
}

pub fn open_example(tab: BrowserTab, example: Example) {
  tab.click("Examples")
  tab.click(example.label)
}

pub fn open_list(tab: BrowserTab, list: Str) { tab.click(css("#lists [role=tab]", showing: list)) }

// Types into a field, and finishes the entry.
pub fn enter(tab: BrowserTab, field: Str, text: Str) {
  tab.type(field, text)
  tab.press("enter")
}

// Pins or unpins a glass, from the list that's showing.
pub fn pin(tab: BrowserTab, name: Str) {
  tab.click(css(`.glasses [aria-label="Pin NAME"]`.replace("NAME", name)))
}

pub const first_handle: Text = css(".steps > li:first-child > button")

// Lifts the first step, and holds it two rows down.
pub fn lift_first_step(tab: BrowserTab, by_keys: Bool) {
  if by_keys {
    tab.press_in(first_handle, "space")
    for _ in 0..2 { tab.press("down") }
  } else {
    tab.hover(first_handle)
    tab.pointer_down()
    tab.point_at(css(".steps"), 10.0, 90.0)
  }
}

// A slash after a space stands for a new line.
pub fn type_readings(tab: BrowserTab, readings: Str) {
  tab.type("Readings", readings.replace(" /", "\n"))
}

// Opens the form, and fills it in with Melt 7's figures.
pub fn fill_in_glass(tab: BrowserTab, name: Str = "Melt 7", readings: Str = melt_with_heading) {
  tab.click("Add a glass")
  tab.type("Name", name)
  tab.type(Field.density.label, "2.45")
  tab.type(Field.stiffness.label, "74")
  tab.type(Field.softening.label, "971")
  type_readings(tab, readings)
}

// Saves a glass, and closes the sheet that then opens.
pub fn save_glass(tab: BrowserTab) {
  tab.click("Save")
  tab.click("Close")
}

pub fn add_partner(tab: BrowserTab, name: Str, readings: Str = "0, 0 / 400, 0") {
  tab.click("Add a partner")
  tab.type("Name", name)
  type_readings(tab, readings)
  tab.click("Save")
}

// Presses the dot of the first example's last step, and returns where that is on its chart.
pub fn press_last_dot(tab: BrowserTab) -> (F64, F64) {
  (x, y) = points_of(tab, "#profile .bonded")[3]
  tab.point_at(css("#profile"), x, y)
  tab.pointer_down()
  (x, y)
}
