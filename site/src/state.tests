import test_tabs { BrowserTab, css, open_blank_tab, open_tab }
import ./model { Choices }
import ./rules/limits { Limits }
import ./testing/actions { enter, open_example, pin }
import ./testing/read_back { choices_on, counts, names }
import ./testing/samples { kovar_study }

with test_tabs

test "each example has its own best match" {
  tab = open_tab("/")
  for (example, expected_counts, best) in [
    (Example.carrier, "9 34 5", "Mallow 36"),
    (Example.window, "5 30 13", "Bramble 53"),
    (Example.emitters, "6 36 6", "Nettle 65"),
    (Example.watch, "5 32 11", "Ember 90"),
  ] {
    open_example(tab, example)
    expect counts(tab) == expected_counts and names(tab)[0] == best
    expect tab.is_checked("Bond at step {example.study().process.bond + 1}")
  }
}

test "a study is still there after a reload" {
  tab = open_tab("/")
  tab.type("Partner material", "Kovar")
  enter(tab, "Mismatch allowed", "")
  tab.click("Bond at step 4")
  tab.reload()
  expect tab.value("Partner material") == "kovar" and tab.value("Mismatch allowed") == ""
  expect tab.is_checked("Bond at step 4") and counts(tab) == "30 11 7"
}

test "undo brings back the work that an example replaced, and redo takes it away again" {
  tab = open_tab("/")
  expect tab.is_disabled("Undo") and tab.is_disabled("Redo")
  enter(tab, "Temperature of step 1", "600")
  open_example(tab, :watch)
  tab.click("Replace it")
  tab.click("Undo")
  expect tab.value("Temperature of step 1") == "600" and tab.is_checked("Bond at step 2")
  tab.press("ctrl+z")
  expect tab.value("Temperature of step 1") == "520" and tab.is_disabled("Undo")
  tab.press("ctrl+shift+z")
  tab.click("Redo")
  expect tab.value("Partner material") == "titanium" and tab.is_disabled("Redo")
}

test "two tabs share the study, and one can't undo what the other did" {
  (first, second) = (open_tab("/"), open_tab("/"))
  enter(first, "Mismatch allowed", "150")
  second.type("Partner material", "Kovar")
  expect names(first) == ["Kelp 50"] and names(second) == ["Kelp 50"]
  expect first.is_disabled("Undo")
}

test "a saved study that breaks the rules gives way to the first example" {
  step = `{"id":0,"name":"Bond","celsius":300}`
  (process, expected) = each(
    (`{"steps":[STEP],"bond":0}`, 1),
    (`{"steps":[STEP],"bond":1}`, 5),
    (`{"steps":[STEP,STEP],"bond":0}`, 5),
    ("nonsense", 5),
  )
  tab = open_blank_tab()
  tab.store(
    :local,
    "study",
    `{"partner":"kovar","process":PROCESS}`.replace("PROCESS", process).replace("STEP", step),
  )
  tab.visit("/")
  expect tab.count(css(".step")) == expected
}

// This is the text that the page saved before it had materials of mine.
test "a study that the earlier page saved opens as it was" {
  tab = open_blank_tab()
  tab.store(
    :local,
    "study",
    `{"partner":"kovar","process":{"steps":[{"id":0,"name":"Frit seal","celsius":470},{"id":1,"name":"Cool","celsius":20},{"id":2,"name":"Burn in","celsius":150},{"id":3,"name":"Cold test","celsius":-55}],"bond":0},"tolerance":300,"limits":{"min_density":2.00,"max_density":4.10,"min_stiffness":40,"max_stiffness":110},"pins":{"all":[{"name":"Quill 50","color":0},{"name":"Kelp 50","color":1}]}}`,
  )
  tab.visit("/")
  for _ in 0..2 {
    expect choices_on(tab) == Choices { ..kovar_study, limits: Limits { max_density: 4.1 } }
    expect tab.value("Name of step 3") == "Burn in" and tab.count(css(".my-materials li")) == 0
    expect tab.texts(css(`.finalists li[data-color="0"] strong`)) == ["Quill 50"]
    expect tab.texts(css(".finalists strong")) == ["Kelp 50", "Quill 50"]
    enter(tab, "Name of step 1", "Seal")
    tab.reload()
  }
}

test "the page goes on working when nothing can be saved" {
  tab = open_tab("/")
  tab.set_storage_full(true)
  tab.type("Partner material", "Kovar")
  expect counts(tab) == "2 37 9"
}

test "a look at an example in a second tab doesn't erase the study" {
  (tab, other) = (open_tab("/"), open_tab("/"))
  enter(tab, "Temperature of step 1", "600")
  open_example(other, :watch)
  other.close()
  expect tab.value("Temperature of step 1") == "600"
}

type Work = partner | name | temperature | bond | step | tolerance | limit | pin

test "whatever was changed, an example replaces it only with leave" {
  tab = open_tab("/")
  match each(Work.all) {
    :partner => tab.type("Partner material", "Kovar")
    :name => enter(tab, "Name of step 1", "Bake")
    :temperature => enter(tab, "Temperature of step 1", "600")
    :bond => tab.click("Bond at step 4")
    :step => tab.click("Add a step")
    :tolerance => enter(tab, "Mismatch allowed", "")
    :limit => tab.press_in("Maximum density", "left")
    :pin => pin(tab, "Iris 36")
  }

  tab.reload()
  own = tab.stored(:local, "study")
  open_example(tab, :watch)
  expect tab.stored(:local, "study") == own
  tab.click("Keep my study")
  expect tab.stored(:local, "study") == own

  open_example(tab, :watch)
  tab.click("Replace it")
  expect names(tab)[0] == "Ember 90"
}

test "Ctrl+Z straight after an entry takes the lists back with the field" {
  tab = open_tab("/")
  enter(tab, "Temperature of step 1", "600")
  tab.press("ctrl+z")
  expect tab.value("Temperature of step 1") == "520"
  expect counts(tab) == "11 28 9"
}

fn entries(tab: BrowserTab, fields: [Text]) -> List<Text> { fields.map(field => tab.value(field)) }

// A second tab shows the study that's really in force.
test "in any field, the undo keys keep what's shown and what's judged the same" {
  set_time_limit(2m)
  (tab, other) = (open_tab("/"), open_tab("/"))
  fields: List<Text> = ["Name of step 1", "Temperature of step 1", "Mismatch allowed"]

  // Those are all the kinds of field that there are.
  expect tab.count(css("input:not([type=radio])")) == 2 * tab.count(css(".step")) + 1

  before = entries(tab, fields)
  entered = each(fields)
  enter(tab, entered, "600")
  after = entries(tab, fields)
  for field in fields {
    tab.press_in(field, "ctrl+z")
    expect entries(tab, fields) == before and entries(other, fields) == before
    tab.press("ctrl+shift+z")
    expect entries(tab, fields) == after and entries(other, fields) == after

    // What's typed and not yet entered is the latest thing to undo.
    tab.type(field, "77")
    tab.press("ctrl+z")
    expect entries(tab, fields) == after
    tab.click(css("h1"))
    expect entries(other, fields) == after
  }
}

test "an entry that was taken back can be made again, a key at a time" {
  tab = open_tab("/")
  field = "Temperature of step 1"
  enter(tab, field, "600")
  tab.press("ctrl+z")
  tab.type(field, "600")
  tab.press("ctrl+z")
  for key in ["end", "backspace", "backspace", "backspace", "6", "0", "0", "enter"] {
    tab.press(key)
  }

  expect tab.value(field) == "600" and counts(tab) == "7 36 5"
}

test "Ctrl+Z takes back a new step, whose name has the focus" {
  tab = open_tab("/")
  tab.click("Add a step")
  tab.press("ctrl+z")
  expect tab.count(css(".step")) == 5
  tab.press("ctrl+shift+z")
  expect tab.count(css(".step")) == 6
}

test "a change can still be undone after an arrow key has been held across the plot" {
  set_time_limit(3m)
  tab = open_tab("/")
  enter(tab, "Temperature of step 1", "600")
  tab.focus("Maximum density")
  tab.key_down("left")
  for _ in 1..220 { tab.key_repeat("left") }
  tab.key_up("left")
  expect tab.attribute("Maximum density", "aria-valuetext") == "2.00 g/cm³"

  for _ in 0..221 { tab.press("ctrl+z") }
  expect tab.value("Temperature of step 1") == "520" and counts(tab) == "11 28 9"
}
