import test_tabs { open_tab }
import ./views/reading { enter }

test "the download has every glass, and then the study" with test_tabs {
  tab = open_tab("/")
  enter(tab, "Mismatch allowed", "50")
  tab.click("Download CSV")
  [file] = tab.downloads() else panic("there's one download")
  lines = file.text().replace(`"`, "").lines().map(line => Text(line))
  expect file.name == "glasses-for-silicon.csv"
  expect lines[1]
    == "Aster 33,Alkali-free,Passed,40.0,90,2.52,86,Stays hard, and is within every limit."
  expect lines[3] == "Alder 34,Aluminosilicate,Failed,63.0,-40,2.56,78,Mismatch is over 50 ppm."
  expect lines[48].starts_with("Plover 58,Lanthanum,Untested,,,4.01,101,Measured from")
  expect lines[50..53]
    == ["Partner,Silicon", "Step,Anneal at 520 °C", "Bonding step,Anodic bond at 380 °C"]
  expect lines[56..58] == ["Mismatch allowed,50 ppm", "Limits,2.00 to 4.20 g/cm³, 40 to 110 GPa"]
}
