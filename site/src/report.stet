// The three lists as a spreadsheet, with the study that they came from.
import csv
import ./rules/screening { Finding, Outcome }
import ./study { Study }
import ./words

// Excel needs this mark to read the file as UTF-8.
const byte_order_mark = "\u{feff}"

pub fn as_csv(study: Study, findings: [Finding]) -> Text {
  var sheet = csv.Writer.for_people(',')
  sheet.write_row([
    "Glass",
    "Family",
    "Outcome",
    "Worst mismatch (ppm)",
    "At (°C)",
    "Density (g/cm³)",
    "Stiffness (GPa)",
    "Why",
    "Direction",
    "Greatest stretch (ppm)",
    "Greatest squeeze (ppm)",
    "At least (ppm)",
  ])
  for outcome in Outcome.all {
    for finding in screening.listed_under(findings, outcome) {
      sheet.write_row(row_for(finding, study))
    }
  }

  sheet.write_row([""])
  write_study(edit sheet, study)
  byte_order_mark + sheet.take_text()
}

fn row_for(finding: Finding, study: Study) -> List<Text> {
  (glass, worst, peaks) = (finding.glass, finding.verdict.worst(), finding.verdict.peaks())
  [
    glass.name,
    glass.family,
    finding.verdict.outcome().label,
    worst.map(it => "{it.size()}") else "",
    worst.map(it => "{it.celsius}") else "",
    "{glass.density}",
    "{glass.stiffness}",
    words.with_plain_spaces(words.reason(finding, study)),
    worst.map(it => Text(words.direction(it))) else "",
    peaks.map(it => "{it.highest.size()}") else "",
    peaks.map(it => "{it.lowest.size()}") else "",
    finding.verdict.at_least().map(it => "{it.size()}") else "",
  ]
}

fn write_study(edit sheet: csv.Writer, study: Study) {
  sheet.write_row(["Partner", study.partner.label])
  for i, step in study.process.steps {
    role = if i == study.process.bond { "Bonding step" } else { "Step" }
    degrees = words.with_plain_spaces(words.degrees(step.celsius))
    sheet.write_row([role, "{words.step_name(step)} at {degrees}"])
  }

  for warning in study.process.warnings() { sheet.write_row(["Warning", words.warning(warning)]) }
  sheet.write_row(["Mismatch allowed", study.tolerance.map(ppm => "{ppm} ppm") else "Any"])
  sheet.write_row(["Limits", words.with_plain_spaces(words.box(study.limits))])
  sheet.write_row(["Source", "The catalog's data is made up."])
}
