// Compares the page's lists with the model's.
import test_tabs { BrowserTab, css }
import ../model { Choices, Peak, Row }
import ./actions { open_list }
import ./read_back { counts, warnings }

// Expects every row of the three lists, their counts, the plot's dots and the warnings to be the
// model's.
pub fn expect_lists(tab: BrowserTab, choices: Choices) {
  expect warnings(tab) == model.warnings(choices)
  ranking = model.ranking(choices)
  expect counts(tab)
    == model.lists.map(list => "{ranking.count(row => row.list == list)}").join(" ")

  // A list that's been sorted by a column goes back to the ranking's order when it's opened again.
  open_list(tab, "Untested")
  for list in model.lists {
    rows = ranking.filter(row => row.list == list)
    open_list(tab, list)
    expect tab.texts(css(".glasses tbody tr:has(.name)"))
      == List.filled_by(rows.size, i => as_shown(rows[i], i + 1))
    expect tab.count(css(".dot.{list.lower_ascii()}")) == rows.size
  }
}

fn as_shown(row: Row, rank: Int) -> Text {
  glass = "{row.glass.name} {row.glass.family}"
  var mismatch = row.worst.map(peak => "{peak.size()} ppm {strain_of(peak)}") else "—"
  if mismatch.contains("squeezed") and row.stretch is some(peak) {
    mismatch.add(" also stretched {peak.size()} ppm")
  }

  if row.at_least is some(peak) {
    mismatch =
      "at least {peak.size()} ppm {strain_of(peak)}{if peak.tenths == 0 { " so far" } else { "" }}"
    if peak.tenths < 0 and row.stretch_at_least is some(stretch) {
      mismatch.add(" also stretched at least {stretch.size()} ppm")
    }
  }

  match row.list {
    "Passed" => "{rank} {glass} {mismatch} {row.glass.density} {row.glass.stiffness}"
    else => "{glass} {mismatch} {reason_in_row(row)}"
  }
}

// A reason of over 100 letters gives way to its deciding fault, and a count of the rest.
fn reason_in_row(row: Row) -> Text {
  if row.why().char_count() <= 100 { return row.why() }
  "{row.faults[0]} {row.faults.size - 1} more {if row.faults.size == 2 { "fault" } else { "faults" }}"
}

fn strain_of(peak: Peak) -> Text {
  if peak.tenths == 0 { return "no strain" }
  "{if peak.tenths > 0 { "stretched" } else { "squeezed" }} at {model.signed(peak.celsius)} °C"
}
