import test_tabs { open_tab }
import ./catalog/partners { Partner }
import ./examples { Example }
import ./materials { Materials, MyGlass, MyPartner }
import ./model { Choices }
import ./rules/curve { Curve, Reading }
import ./rules/limits { Limits }
import ./study { Tolerance }
import ./testing/actions { enter, load }
import ./testing/read_back { warnings }
import ./testing/samples { curve_of, melt, process_of, workspace_of }

const partners_mean = "Partner's mean expansion 20 to 300 °C (ppm/°C)"

// The cells that the model expects for each glass, in the file's order.
fn expected_rows(choices: Choices) -> List<List<Text>> {
  ranking = model.ranking(choices)
  model.lists.flat_map(list => ranking.filter(row => row.list == list)).map(row => [
    row.glass.name,
    row.glass.family,
    row.list,
    row.worst?.size() else "",
    row.worst.map(peak => "{peak.celsius}") else "",
    "{row.glass.density}",
    "{row.glass.stiffness}",
    row.why(),
    direction_of(row.worst?.tenths else 0),
    row.stretch?.size() else if row.worst is none { "" } else { "0.0" },
    row.squeeze?.size() else if row.worst is none { "" } else { "0.0" },
    row.at_least?.size() else "",
    model.mean_expansion(row.glass.curve.readings) else "",
  ])
}

fn direction_of(tenths: Int) -> Text {
  if tenths == 0 { "" } else if tenths < 0 { "squeezed" } else { "stretched" }
}

fn rows_for(workspace: Workspace) -> List<List<Text>> {
  findings = screening.screen(workspace.mine.all_glasses(), workspace.demands())
  csv.rows(as_csv(workspace, findings), ',')
}

fn warnings_in(rows: [List<Text>]) -> List<Text> {
  rows.filter(row => row[0] == "Warning").map(row => row[1])
}

test "the download has every glass, and then the study" with test_tabs {
  tab = open_tab("/")
  enter(tab, "Mismatch allowed", "50")
  tab.click("Download CSV")
  [file] = tab.downloads() else panic("there's one download")
  expect file.name == "glasses-for-silicon.csv"
  rows = csv.rows(file.text(), ',')
  expect rows[0].join("|")
    == "Glass|Family|Outcome|Worst mismatch (ppm)|At (°C)|Density (g/cm³)|Stiffness (GPa)|Why|"
      + "Direction|Greatest stretch (ppm)|Greatest squeeze (ppm)|At least (ppm)|"
      + "Mean expansion 20 to 300 °C (ppm/°C)"

  // These were worked out apart from the model, so a slip in both it and the page shows here.
  expect rows[1].join("|")
    == "Aster 33|Alkali-free|Passed|40.0|90|2.52|86|Stays hard, and is within every limit.|squeezed|0.0|40.0||3.28"
  expect rows[3].join("|")
    == "Alder 34|Aluminosilicate|Failed|63.0|-40|2.56|78|Mismatch is over 50 ppm.|stretched|63.0|0.0||3.44"
  expect rows[48].join("|").starts_with("Plover 58|Lanthanum|Untested|||4.01|101|Measured from")
  expect rows.first_where(row => row[0] == "Sable 105").map(row => row[12..].join("|")) == "10.50"

  for i, expected in expected_rows(Choices { tolerance: 50 }) { expect rows[i + 1] == expected }
  expect rows[49..].map(row => row.join("|")) == [
    "",
    "Partner|Silicon",
    "{partners_mean}|3.34",
    "Step|Anneal at 520 °C",
    "Bonding step|Anodic bond at 380 °C",
    "Step|Cool at 20 °C",
    "Step|Reflow at 260 °C",
    "Step|Cold test at −40 °C",
    "Mismatch allowed|50 ppm",
    "Limits|2.00 to 4.20 g/cm³, 40 to 110 GPa",
    "Source|The catalog's data is made up.",
  ]
}

// Hotter or colder than this, few glasses get as far as a figure.
type Likely = Int where -70 <= it <= 600
type Likelies = List<Likely> where 1 <= it.size <= 5
type Hundredths = Int where 200 <= it <= 420
type Gigapascals = Int where 40 <= it <= 110

type Few = List<List<Reading>> where it.size <= 3

test "for any study, each of the file's rows is the model's" (
  partner: Partner,
  steps: Likelies,
  bond: u8,
  tolerance: Tolerance?,
  box: ([Hundredths; 2], [Gigapascals; 2])?,
  pasted: Few,
  partners_readings: List<Reading>?,
) {
  limits = if box is some((densities, stiffnesses)) {
    Limits {}.with_densities(densities[0], densities[1])
      .with_stiffnesses(stiffnesses[0], stiffnesses[1])
  } else {
    Limits {}
  }

  curves = pasted.filter_map(readings => Curve.of(readings))
  choices = Choices {
    partner,
    steps: steps.map(it => Int(it)),
    bond: Int(bond) % steps.size,
    tolerance: tolerance.map(it => Int(it)),
    limits,
    my_partner: Curve.of(partners_readings else []).map(curve => MyPartner { name: "Foil", curve }),
    my_glasses: List.filled_by(curves.size, i => MyGlass { ..melt("Melt {i}"), curve: curves[i] }),
  }

  rows = rows_for(workspace_of(choices))
  for i, expected in expected_rows(choices) { expect rows[i + 1] == expected }
  expect rows[49 + curves.size] == [""]
  expect rows[51 + curves.size]
    == [partners_mean, model.mean_expansion(choices.partner_curve().readings) else ""]
  expect warnings_in(rows) == model.warnings(choices)
}

test "a step's name stays in its cell, and isn't run as a formula" {
  var process = process_of([300, 20])
  process.rename(0, `Seal, "hot"`)
  process.rename(1, "=1+1")
  chosen = Study { partner: :catalog(:kovar), process, tolerance: none }
  rows = csv.rows(as_csv(Workspace(chosen, Materials()), []), ',')
  expect rows[4] == ["Bonding step", `Seal, "hot" at 300 °C`]
  expect rows[5] == ["Step", "'=1+1 at 20 °C"]
  expect rows[6] == ["Mismatch allowed", "Any"]
}

test "four cells after the reason have the direction, the stretch, the squeeze and what's known" {
  (example, name, cells) = each(
    (Example.window, "Kelp 50", "squeezed|61.0|130.0|"),
    (Example.window, "Quill 50", "squeezed|0.0|195.0|"),
    (Example.window, "Umber 52", "|||111.0"),
    (Example.microdisplay, "Cirrus 33", "|||33.0"),
    (Example.microdisplay, "Vesper 36", "|||"),
  )
  rows = rows_for(Workspace(example.study(), Materials()))
  expect rows.first_where(row => row[0] == name).map(row => row[8..12].join("|")) == cells
}

test "the file has each warning that the page shows" with test_tabs {
  (choices, count) = each(
    (Choices { bond: 4 }, 1),
    (Choices { steps: [20, 20], bond: 0 }, 1),
    (Choices { steps: [20, 21], bond: 0 }, 0),
    (Choices { steps: [380, 260], bond: 0 }, 1),
    (Choices { steps: [380], bond: 0 }, 2),
  )
  tab = open_tab("/")
  load(tab, choices)
  tab.click("Download CSV")
  rows = csv.rows(tab.downloads()[0].text(), ',')
  expect warnings_in(rows) == warnings(tab) and warnings_in(rows).size == count
  for i, expected in expected_rows(choices) { expect rows[i + 1] == expected }
}

test "a name of mine stays in its cell, isn't run as a formula, and is safe in the file's name" {
  my_partner = MyPartner { name: `@Böx/2, "thin"`, curve: Partner.silicon.curve() }
  workspace = workspace_of(Choices { my_glasses: [melt("=1+1")], my_partner })
  rows = rows_for(workspace)
  expect rows[1][0] == "'=1+1" and rows[51] == ["Partner", `'@Böx/2, "thin"`]
  expect file_name(workspace.study) == "glasses-for-_böx_2___thin_.csv"
}

test "a mean expansion is a bare number with a plain hyphen, or blank if there's none" {
  (curve, cell) = each(
    (melt("A").curve, "3.42"),
    (curve_of([(0, 0.0), (400, 1800.0)]), "4.50"),
    (curve_of([(0, 0.0), (20, 0.0), (300, -140.0), (400, 9.0)]), "-0.50"),
    (curve_of([(20, 0.0), (300, -1.4)]), "0.00"),
    (curve_of([(25, 0.0), (400, 1340.0)]), ""),
  )
  (my_glass, my_partner) = (MyGlass { ..melt("Melt 7"), curve }, MyPartner { name: "Foil", curve })
  rows = rows_for(workspace_of(Choices { my_glasses: [my_glass], my_partner }))
  expect rows.first_where(row => row[0] == "Melt 7").map(row => row[12]) == cell
  expect rows[51] == ["Partner", "Foil"] and rows[52] == [partners_mean, cell]
}

test "the file has the partner's short name, and a step with no name is unnamed" with test_tabs {
  tab = open_tab("/")
  tab.type("Partner material", "Stainless steel")
  tab.click("Add a step")
  tab.click("Download CSV")
  [file] = tab.downloads() else panic("there's one download")
  rows = csv.rows(file.text(), ',')
  expect file.name == "glasses-for-steel.csv" and rows[51] == [partners_mean, "10.60"]
  expect rows.last_where(row => row[0] == "Step") == ["Step", "Unnamed step at 20 °C"]
}
