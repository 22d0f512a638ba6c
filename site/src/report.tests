import test_tabs { open_tab }
import ./catalog/glasses
import ./catalog/partners { Partner }
import ./model { Choices }
import ./rules/limits { Limits }
import ./rules/process { process_of }
import ./study { Tolerance }
import ./views/reading { enter }

// The cells that the model expects for each glass, in the file's order.
fn expected_rows(choices: Choices) -> List<List<Text>> {
  ranking = model.ranking(choices)
  model.lists.flat_map(list => ranking.filter(row => row.list == list)).map(row => [
    row.glass.name,
    row.glass.family,
    row.list,
    row.worst?.size() else "",
    row.worst.map(peak => "{peak.celsius}") else "",
    "{row.glass.density}",
    "{row.glass.stiffness}",
    row.why(),
  ])
}

test "the download has every glass, and then the study" with test_tabs {
  tab = open_tab("/")
  enter(tab, "Mismatch allowed", "50")
  tab.click("Download CSV")
  [file] = tab.downloads() else panic("there's one download")
  lines = file.text().replace(`"`, "").lines().map(line => Text(line))
  expect file.name == "glasses-for-silicon.csv"
  expect lines[1]
    == "Aster 33,Alkali-free,Passed,40.0,90,2.52,86,Stays hard, and is within every limit."
  expect lines[3] == "Alder 34,Aluminosilicate,Failed,63.0,-40,2.56,78,Mismatch is over 50 ppm."
  expect lines[48].starts_with("Plover 58,Lanthanum,Untested,,,4.01,101,Measured from")
  expect lines[50..53]
    == ["Partner,Silicon", "Step,Anneal at 520 °C", "Bonding step,Anodic bond at 380 °C"]
  expect lines[56..58] == ["Mismatch allowed,50 ppm", "Limits,2.00 to 4.20 g/cm³, 40 to 110 GPa"]

  rows = csv.rows(file.text(), ',')
  expect rows[0].join("|")
    == "Glass|Family|Outcome|Worst mismatch (ppm)|At (°C)|Density (g/cm³)|Stiffness (GPa)|Why"
  for i, expected in expected_rows(Choices { tolerance: 50 }) { expect rows[i + 1] == expected }
  expect rows[49..].map(row => row.join("|")) == [
    "",
    "Partner|Silicon",
    "Step|Anneal at 520 °C",
    "Bonding step|Anodic bond at 380 °C",
    "Step|Cool at 20 °C",
    "Step|Reflow at 260 °C",
    "Step|Cold test at −40 °C",
    "Mismatch allowed|50 ppm",
    "Limits|2.00 to 4.20 g/cm³, 40 to 110 GPa",
    "Source|All the data is made up.",
  ]
}

// Hotter or colder than this, few glasses get as far as a figure.
type Likely = Int where -70 <= it <= 600
type Likelies = List<Likely> where 1 <= it.size <= 5
type Hundredths = Int where 200 <= it <= 420
type Gigapascals = Int where 40 <= it <= 110

test "for any study, each of the file's rows is the model's" (
  partner: Partner,
  steps: Likelies,
  bond: u8,
  tolerance: Tolerance?,
  box: ([Hundredths; 2], [Gigapascals; 2])?,
) {
  limits = if box is some((densities, stiffnesses)) {
    Limits {}.with_densities(densities[0], densities[1])
      .with_stiffnesses(stiffnesses[0], stiffnesses[1])
  } else {
    Limits {}
  }

  choices = Choices {
    partner,
    steps: steps.map(it => Int(it)),
    bond: Int(bond) % steps.size,
    tolerance: tolerance.map(it => Int(it)),
    limits,
  }

  process = process_of(steps.map(it => it), bond: choices.bond)
  chosen = Study { partner, process, tolerance, limits }
  rows = csv.rows(as_csv(chosen, screening.screen(glasses.all, chosen.demands())), ',')
  for i, expected in expected_rows(choices) { expect rows[i + 1] == expected }
  expect rows[49] == [""]
}

test "a step's name stays in its cell, and isn't run as a formula" {
  var process = process_of([300, 20])
  process.rename(0, `Seal, "hot"`)
  process.rename(1, "=1+1")
  rows = csv.rows(as_csv(Study { partner: :kovar, process, tolerance: none }, []), ',')
  expect rows[3] == ["Bonding step", `Seal, "hot" at 300 °C`]
  expect rows[4] == ["Step", "'=1+1 at 20 °C"]
  expect rows[5] == ["Mismatch allowed", "Any"]
}
