import test_tabs { css, open_tab }
import ../materials { MyGlass }
import ../model { Choices }
import ../testing/actions { load, open_example, open_list }
import ../testing/read_back { cards }
import ../testing/samples { melt }

with test_tabs

test "a glass's name opens its sheet" {
  tab = open_tab("/")
  tab.click("Alder 34")
  expect tab.texts(css(".verdict")) == ["Passed. Stays hard, and is within every limit."]
  expect tab.texts(css(".figures dd")) == [
    "63.0 ppm",
    "stretched at −40 °C",
    "63.0 ppm",
    "at −40 °C",
    "Never squeezed",
    "2.56 g/cm³",
    "78 GPa",
    "3.44 ppm/°C",
    "20 to 300 °C",
  ]
  expect tab.texts(css(".ranges > div")) == [
    "Measured −60 to 550 °C",
    "Once bonded −40 to 380 °C",
    "Stays hard below 570 °C",
    "Heated up to 520 °C",
  ]
  expect tab.texts(css(".ingredients li"))
    == ["Silica 63%", "Boria 1%", "Alumina 19%", "Alkalis 10%", "Alkaline earths 7%"]
  tab.press("escape")
  expect tab.count(css(".glass-sheet")) == 0
}

test "the bars of a sheet are to scale" {
  tab = open_tab("/")
  tab.click("Alder 34")
  track = tab.bounding_boxes(css(".track"))[0]
  ends = tab.bounding_boxes(css(".track span")).flat_map(bar => [bar.x, bar.x + bar.width])
  expect ends.map(x => ((x - track.x) / track.width * 1000.0 - 100.0).to_fixed(0)).join(" ")
    == "-60 550 -40 380 -100 570 -100 520"

  recipe = tab.bounding_box(css(".recipe"))
  silica = tab.bounding_box(css(".recipe span:first-child"))
  expect (silica.width / recipe.width).to_fixed(2) == "0.63"
}

test "my glass has no composition, and its bars stay to scale however hot it softens" {
  softens_at = each(0, 971, 2000)
  tab = open_tab("/")
  load(tab, Choices { my_glasses: [MyGlass { ..melt("Melt 7"), softens_at }] })
  tab.click(css(`.dot[data-tip^="Melt 7"]`))
  expect tab.texts(css(".glass-sheet :is(h2, hgroup p, h3)"))
    == ["Melt 7", "My glass", "Temperatures"]
  expect tab.texts(css(".ranges > div"))[2] == "Stays hard below {softens_at} °C"

  track = tab.bounding_boxes(css(".track"))[0]
  ends = tab.bounding_boxes(css(".track span")).flat_map(bar => [bar.x, bar.x + bar.width])
  degrees = F64(max(softens_at, 900) + 100)
  expect ends.map(x => ((x - track.x) / track.width * degrees - 100.0).round())
    == [-50.0, 400.0, -40.0, 380.0, -100.0, F64(softens_at), -100.0, 520.0]
}

test "a dot opens its glass's sheet, where it can be pinned" {
  tab = open_tab("/")
  tab.click(css(`.dot[data-tip^="Plover 58"]`))
  expect tab.texts(css(".verdict"))
    == ["Untested. Measured from −30 to 300 °C, but the process needs −40 to 380 °C."]
  tab.click(css(".glass-sheet .pin"))
  tab.click("Close")
  expect cards(tab) == ["Plover 58 Untested"]
  expect tab.attribute(css(".ring"), "cx") == tab.attribute(css(`.dot[data-tip^="Plover"]`), "cx")
}

test "a sheet has the greatest stretch and the greatest squeeze" {
  tab = open_tab("/")
  open_example(tab, :window)
  for (name, stretch, squeeze) in [
    ("Kelp 50", "61.0 ppm at 150 °C", "130.0 ppm at −55 °C"),
    ("Bramble 53", "126.0 ppm at 110 °C", "102.0 ppm at 420 °C"),
    ("Quill 50", "Never stretched", "195.0 ppm at −55 °C"),
  ] {
    tab.click(name)
    expect tab.texts(css(".figures > div"))[1..3]
      == ["Greatest stretch {stretch}", "Greatest squeeze {squeeze}"]
    tab.click("Close")
  }
}

test "a sheet has what's known of an untested glass, and no figure for one that softens" {
  (list, name, mismatch) = each(
    ("Untested", "Cirrus 33", "at least 33.0 ppm squeezed at 120 °C"),
    ("Untested", "Egret 36", "—"),
    ("Failed", "Vesper 36", "—"),
  )
  tab = open_tab("/")
  open_list(tab, list)
  tab.click(name)
  expect tab.texts(css(".figures dt"))
    == ["Worst mismatch", "Density", "Stiffness", "Mean expansion"]
  expect tab.texts(css(".figures > div"))[0] == "Worst mismatch {mismatch}"
}
