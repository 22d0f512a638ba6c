// The mean expansion, in each place that shows it.
import test_tabs { BrowserTab, css, open_tab }
import ../examples { Example }
import ../materials { MyGlass, MyPartner }
import ../model { Choices }
import ../rules/curve { curve_of }
import ../workspace { melt }
import ./reading { counts, load, open_example, open_list }

with test_tabs

fn partners_note(tab: BrowserTab) -> Text { tab.texts(css("#partner ~ .hint")).join("") }

fn sentence(mean: Str) -> Text { "Mean expansion {mean} ppm/°C, from 20 to 300 °C." }

const no_mean = "No mean expansion, since the readings don't cover 20 to 300 °C."

// Expects the open sheet to end its figures with this mean, and closes it.
fn expect_on_sheet(tab: BrowserTab, mean: Str) {
  expect tab.texts(css(".figures > :last-child")) == ["Mean expansion {mean} ppm/°C 20 to 300 °C"]
  tab.click("Close")
}

fn open_sheet(tab: BrowserTab, list: Str, name: Str) {
  open_list(tab, list)
  tab.click(name)
}

test "the first example has the partner's and each glass's, whatever list it's on" {
  set_time_limit(2m)
  tab = open_tab("/")
  expect partners_note(tab)
    == "Backplanes for microdisplays. Measured from −80 to 800 °C. {sentence("3.34")}"
  expect counts(tab) == "11 28 9"
  expect tab.texts(css(".glasses tbody tr"))[0].starts_with("1 Aster 33 Alkali-free 40.0 ppm")
  expect not tab.has_text(css(".results"), "ppm/°C")
  for (list, name, mean) in [
    ("Passed", "Aster 33", "3.28"),
    ("Passed", "Osprey 33", "3.33"),
    ("Failed", "Wren 5", "0.51"),
    ("Untested", "Egret 36", "3.55"),
  ] {
    open_sheet(tab, list, name)
    expect_on_sheet(tab, mean)
  }

  open_sheet(tab, "Failed", "Sable 105")
  expect tab.texts(css(".verdict"))[0].starts_with("Failed. Softens at 460 °C")
  expect tab.texts(css(".figures > div"))[0] == "Worst mismatch —"
  expect_on_sheet(tab, "10.50")
}

test "another study has its own partner's, and the glasses' are as before" {
  set_time_limit(2m)
  (example, mean) =
    each((Example.window, "5.09"), (Example.carrier, "3.06"), (Example.watch, "9.10"))
  tab = open_tab("/")
  open_example(tab, example)
  expect partners_note(tab).ends_with(sentence(mean))
  if example != :window { return }
  open_sheet(tab, "Failed", "Aster 33")
  expect_on_sheet(tab, "3.28")
  tab.click("Sable 105")
  expect_on_sheet(tab, "10.50")
}

test "a material that wasn't measured from 20 to 300 °C has none, and says why" {
  curve = curve_of([each((21, 0.0), (-50, 0.0)), (299, 900.0)])
  tab = open_tab("/")
  load(tab, Choices {
    my_glasses: [MyGlass { ..melt("Short"), curve }],
    my_partner: MyPartner { name: "Foil", curve },
  })

  expect partners_note(tab).ends_with("to 299 °C. {no_mean}")
  open_sheet(tab, "Untested", "Short")
  expect tab.texts(css(".figures > :last-child"))
    == ["Mean expansion — the readings don't cover 20 to 300 °C"]
}
