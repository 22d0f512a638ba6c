import json
import test_tabs { BrowserTab, css, open_tab }
import ../materials
import ../model { Choices }
import ../testing/actions { add_partner, enter, fill_in_glass, load, open_example, pin, save_glass }
import ../testing/read_back { cards, counts, my_materials, problems }
import ../testing/samples { melt, workspace_of }

with test_tabs

// Each finalist's name, in the order of their colors.
fn by_color(tab: BrowserTab) -> Text {
  List.filled_by(5, i => tab.texts(css(".finalists [data-color='{i}'] strong")).join("")).join("|")
}

test "a glass keeps its pin under a new name, and one undo brings back both" {
  set_time_limit(2m)
  tab = open_tab("/")
  fill_in_glass(tab)
  save_glass(tab)
  for name in ["Aster 33", "Melt 7", "Alder 34", "Birch 35", "Iris 36"] { pin(tab, name) }
  tab.click("Edit Melt 7")
  tab.type("Name", "Melt 8")
  save_glass(tab)
  expect by_color(tab) == "Aster 33|Melt 8|Alder 34|Birch 35|Iris 36"

  tab.click("Remove Melt 8")
  expect counts(tab) == "11 28 9" and by_color(tab) == "Aster 33||Alder 34|Birch 35|Iris 36"
  pin(tab, "Larch 29")
  expect by_color(tab) == "Aster 33|Larch 29|Alder 34|Birch 35|Iris 36"
  tab.click("Undo")
  tab.click("Undo")
  expect counts(tab) == "12 28 9" and by_color(tab) == "Aster 33|Melt 8|Alder 34|Birch 35|Iris 36"

  open_example(tab, :window)
  tab.click("Replace it")
  tab.reload()
  expect tab.value("Partner material") == "kovar"
  expect my_materials(tab) == ["Melt 8"] and my_materials(open_tab("/")) == ["Melt 8"]
}

test "each change to my materials is one step to undo and to redo, in every tab" {
  set_time_limit(2m)
  (tab, other) = (open_tab("/"), open_tab("/"))
  fill_in_glass(tab)
  save_glass(tab)
  add_partner(tab, "Flat")
  tab.click("Edit Flat")
  tab.type("Name", "Level")
  tab.click("Save")
  tab.click("Remove Melt 7")
  tab.click("Remove Level")
  earlier = ["Level", "Melt 7, Level", "Melt 7, Flat", "Melt 7", ""]
  for names in earlier {
    tab.press("ctrl+z")
    expect my_materials(tab).join(", ") == names and my_materials(other) == my_materials(tab)
  }

  expect tab.is_disabled("Undo")
  for names in earlier[..4].reversed() {
    tab.click("Redo")
    expect my_materials(other).join(", ") == names
  }
}

test "no study takes my materials with it, whether it's an earlier page's or can't be read" {
  saved = each(
    "nonsense",
    `{"partner":"kovar","process":{"steps":[{"id":0,"name":"","celsius":9}],"bond":0}}`,
  )
  tab = open_tab("/")
  load(tab, Choices { my_glasses: [melt("Melt 7")] })
  tab.store(:local, "study", saved)
  enter(tab, "Mismatch allowed", "150")
  tab.reload()
  expect my_materials(tab) == ["Melt 7"]
}

test "a tab that hasn't heard of another's glass doesn't save over it" {
  set_time_limit(2m)
  tab = open_tab("/")
  fill_in_glass(tab)
  save_glass(tab)
  both = workspace_of(Choices { my_glasses: [melt("Melt 7"), melt("Other")] }).mine
  tab.store(:local, "materials", json.encode(both), is_heard: false)
  (button, left) =
    each(("Undo", "Melt 7, Other"), ("Remove Melt 7", "Other"), ("Add a step", "Melt 7, Other"))
  tab.click(button)
  tab.reload()
  expect my_materials(tab).join(", ") == left
}

test "materials that can't be read are left as they are, and nothing names them" {
  tab = open_tab("/")
  my_partner = materials.MyPartner { name: "Flat", curve: melt("A").curve }
  load(tab, Choices { my_glasses: [melt("Melt 7")], my_partner }, pinned: ["Melt 7", "Iris 36"])
  tab.store(:local, "materials", "nonsense")
  tab.reload()
  expect tab.value("Partner material") == "silicon" and by_color(tab) == "|Iris 36|||"
  expect tab.is_visible("The materials that were saved here can't be read.")
  expect tab.stored(:local, "materials") == "nonsense"

  // A new partner of the same name isn't chosen for that.
  add_partner(tab, "Flat")
  expect tab.value("Partner material") == "silicon"
  expect tab.stored(:local, "materials.unread") == "nonsense"
}

test "my materials last until a reload when nothing can be saved" {
  tab = open_tab("/")
  tab.set_storage_full(true)
  add_partner(tab, "Flat")
  tab.type("Partner material", "Flat")
  add_partner(tab, "Level")
  expect my_materials(tab) == ["Flat", "Level"] and tab.value("Partner material") == "mine-Flat"
  tab.click("Undo")
  expect my_materials(tab) == ["Flat"]
}

test "a sheet that closed as another tab removed its glass doesn't come back with it" {
  (tab, other) = (open_tab("/"), open_tab("/"))
  fill_in_glass(tab)
  tab.click("Save")
  other.click("Remove Melt 7")
  other.click("Undo")
  expect my_materials(tab) == ["Melt 7"] and tab.count(css(".glass-sheet")) == 0
}

// These are the texts that the page saved while two spaces still made a new name.
test "a glass that's saved under a twin name opens, and needs a free name only for an edit" {
  set_time_limit(2m)
  tab = open_tab("/")
  saved = `{"glasses":[{"name":"Aster  33","density":2.45,"stiffness":74,"softens_at":971,"curve":{"readings":[{"celsius":-50,"ppm":-170.0},{"celsius":25,"ppm":0.0},{"celsius":100,"ppm":225.0},{"celsius":175,"ppm":480.5},{"celsius":250,"ppm":755.0},{"celsius":325,"ppm":1040.0},{"celsius":400,"ppm":1340.0}]}}],"partners":[]}`
  tab.store(:local, "materials", saved)
  tab.store(
    :local,
    "study",
    `{"stet_version":2,"partner":{"catalog":"silicon"},"process":{"steps":[{"id":0,"name":"Anneal","celsius":520},{"id":1,"name":"Anodic bond","celsius":380},{"id":2,"name":"Cool","celsius":20},{"id":3,"name":"Reflow","celsius":260},{"id":4,"name":"Cold test","celsius":-40}],"bond":1},"tolerance":200,"limits":{"min_density":2.00,"max_density":4.20,"min_stiffness":40,"max_stiffness":110},"pins":{"all":[{"name":"Aster  33","color":0}]}}`,
  )
  tab.reload()
  expect counts(tab) == "12 28 9" and cards(tab) == ["Aster 33 Passed, 21.0 ppm"]
  expect tab.count(css(".my-materials .caution")) == 0

  fill_in_glass(tab)
  save_glass(tab)
  add_partner(tab, "Flat")
  expect my_materials(tab) == ["Aster 33", "Melt 7", "Flat"]
  for name in ["Melt 7", "Flat"] { tab.click("Remove {name}") }
  expect tab.stored(:local, "materials") == saved

  tab.click(css(".my-glasses [data-tip=Edit]"))
  tab.click("Save")
  expect problems(tab) == ["Another glass has that name."]
  tab.type("Name", "Melt 8")
  save_glass(tab)
  expect by_color(tab) == "Melt 8||||"
}

test "of two partners that were saved as twins, only the first to be edited needs a free name" {
  set_time_limit(2m)
  tab = open_tab("/")
  curve = `"curve":{"readings":[{"celsius":-60,"ppm":0.0},{"celsius":500,"ppm":1900.0}]}`
  saved = `{"glasses":[],"partners":[{"name":"Cold steel",CURVE},{"name":"Cold  steel",CURVE}]}`
  tab.store(:local, "materials", saved.replace("CURVE", curve))
  tab.reload()
  expect my_materials(tab) == ["Cold steel", "Cold steel"]
  [first, second] = [1, 2].map(nth => css(".my-partners li:nth-child({nth}) [data-tip=Edit]"))
    else panic("there are two")
  for button in [first, second] {
    tab.click(button)
    tab.click("Save")
    expect problems(tab) == ["Another partner has that name."]
    tab.click("Cancel")
  }

  tab.click(first)
  tab.type("Name", "Warm steel")
  tab.click("Save")
  tab.click(second)
  expect tab.value("Name") == "Cold  steel"
  tab.click("Save")
  expect tab.count(css(".material-form")) == 0 and my_materials(tab) == ["Warm steel", "Cold steel"]
}
