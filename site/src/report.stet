// The three lists as a spreadsheet, with the study that they came from.
import csv
import unicode
import ./rules/curve { Curve }
import ./rules/screening { Finding, Outcome }
import ./study { Study }
import ./words
import ./workspace { Workspace }

// Excel needs this mark to read the file as UTF-8.
const byte_order_mark = "\u{feff}"

// A name of mine may have characters that a file's can't.
pub fn file_name(study: Study) -> Text {
  if study.partner is :catalog(partner) { return "glasses-for-{partner.name}.csv" }
  var name = ""
  for letter in study.partner.label().chars {
    name.push_char(if unicode.is_word_char(letter) { unicode.lower_char(letter) } else { '_' })
  }

  "glasses-for-{name}.csv"
}

pub fn as_csv(workspace: Workspace, findings: [Finding]) -> Text {
  var sheet = csv.Writer.for_people(',')
  sheet.write_row([
    "Glass",
    "Family",
    "Outcome",
    "Worst mismatch (ppm)",
    "At (°C)",
    "Density (g/cm³)",
    "Stiffness (GPa)",
    "Why",
    "Direction",
    "Greatest stretch (ppm)",
    "Greatest squeeze (ppm)",
    "At least (ppm)",
    "Mean expansion 20 to 300 °C (ppm/°C)",
  ])
  for outcome in Outcome.all {
    for finding in screening.listed_under(findings, outcome) {
      sheet.write_row(row_for(finding, workspace))
    }
  }

  sheet.write_row([""])
  write_study(edit sheet, workspace.study, workspace.partner_curve())
  byte_order_mark + sheet.take_text()
}

fn row_for(finding: Finding, workspace: Workspace) -> List<Text> {
  (glass, worst, peaks) = (finding.glass, finding.verdict.worst(), finding.verdict.peaks())
  [
    glass.name,
    glass.family,
    finding.verdict.outcome().label,
    worst.map(it => "{it.size()}") else "",
    worst.map(it => "{it.celsius}") else "",
    "{glass.density}",
    "{glass.stiffness}",
    words.with_plain_spaces(words.reason(finding, workspace)),
    worst.map(it => Text(words.direction(it))) else "",
    peaks.map(it => "{it.highest.size()}") else "",
    peaks.map(it => "{it.lowest.size()}") else "",
    finding.verdict.at_least().map(it => "{it.size()}") else "",
    mean_cell(glass.curve),
  ]
}

// A spreadsheet reads a negative number only if it has a plain hyphen.
fn mean_cell(curve: Curve) -> Text { curve.mean_expansion().map(it => "{it}") else "" }

fn write_study(edit sheet: csv.Writer, study: Study, partner: Curve) {
  sheet.write_row(["Partner", study.partner.label()])
  sheet.write_row(["Partner's mean expansion 20 to 300 °C (ppm/°C)", mean_cell(partner)])
  for i, step in study.process.steps {
    role = if i == study.process.bond { "Bonding step" } else { "Step" }
    degrees = words.with_plain_spaces(words.degrees(step.celsius))
    sheet.write_row([role, "{words.step_name(step)} at {degrees}"])
  }

  for warning in study.process.warnings() { sheet.write_row(["Warning", words.warning(warning)]) }
  sheet.write_row(["Mismatch allowed", study.tolerance.map(ppm => "{ppm} ppm") else "Any"])
  sheet.write_row(["Limits", words.with_plain_spaces(words.box(study.limits))])
  sheet.write_row(["Source", "The catalog's data is made up."])
}
