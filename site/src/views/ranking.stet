// The three lists of glasses.
import fields
import extra/data_table { Column, Query, column }
import widgets/tabs
import ../catalog/glasses
import ../materials
import ../rules/curve { Ppm }
import ../rules/glass { Density }
import ../rules/screening { Finding, Outcome }
import ../state
import ../words
import ./glass_sheet
import ./pin_button { PinButton }

data Row {
  rank: Int,
  name: Text,
  family: Text,
  mismatch: Ppm?,
  figure: Text,
  strain: Text,
  also_stretched: Text?,
  density: Density,
  stiffness: Int,
  deciding_fault: Text,
  other_faults: List<Text>,
}

Row is fields.Fields

pub view Ranking() {
  var shown = Outcome.passed

  <section class="panel ranking" aria-labelledby="ranking-title">
    <header>
      <h2 id="ranking-title">"Ranking"</h2>
      <p>"The closest match comes first."</p>
    </header>
    <tabs.Tabs
      id="lists"
      aria-label="Lists"
      items={Outcome.all}
      selected={@shown}
      on.select={@shown = value}
    >
      view label(outcome) {
        "{outcome.label} "
        <span class="count {outcome.name}">
          {screening.listed_under(state.findings, outcome).size}
        </span>
      }
    </tabs.Tabs>
    <tabs.Panel id="lists"><GlassTable key={@shown} outcome={@shown}/></tabs.Panel>
  </section>
}

view GlassTable(outcome: Outcome) {
  live findings = screening.listed_under(state.findings, outcome)
  live rows = List.filled_by(@findings.size, i => row_for(@findings[i], i + 1))

  // One page holds every glass.
  var query = Query { page_size: glasses.all.size + materials.max_glasses }
  live table =
    data_table.table(@rows, row => row.name, columns_for(outcome), @query, on.query: @query = value)

  <data_table.Table
    table={@table}
    label="{outcome.label} glasses"
    empty={empty_note(outcome)}
    cards={false}
    class="glasses"
  >
    view cell(row, field) {
      match field {
        "name" => <div class="two-lines">
          <button class="plain name" on.click={glass_sheet.open(row.name)}>{row.name}</button>
          <small>{row.family}</small>
        </div>
        "pin" => <PinButton name={row.name}/>
        "mismatch" => <MismatchCell row={row}/>
        "deciding_fault" => <ReasonCell row={row}/>
        else => "{@table.cell_text(row, field)}"
      }
    }
  </data_table.Table>
}

view MismatchCell(row: Row) {
  if row.mismatch is not none {
    <div class="two-lines">
      <span>{row.figure}</span>
      <small>{row.strain}</small>
      if row.also_stretched is some(note) { <small class="also">{note}</small> }
    </div>
  } else {
    <span class="muted">"—"</span>
  }
}

// A longer reason would crowd the other rows out of sight.
const most_reason_letters = 100

// The faults that there's no room for are on the glass's sheet.
view ReasonCell(row: Row) {
  others = row.other_faults.join(" ")

  <strong>{row.deciding_fault}</strong>
  if others.is_empty() { return }
  " "
  if row.deciding_fault.char_count() + others.char_count() < most_reason_letters {
    <span class="muted">{others}</span>
  } else {
    <button class="link more" on.click={glass_sheet.open(row.name)}>
      {row.other_faults.size.with_noun("more fault", "more faults")}
    </button>
  }
}

fn row_for(finding: Finding, rank: Int) -> Row {
  (figure, strain) = words.figure(finding.verdict) else ("", "")
  var faults = words.sentences(finding, state.workspace)
  deciding_fault = if faults.is_empty() { "" } else { faults.remove(0) }
  Row {
    rank,
    name: finding.glass.name,
    family: finding.glass.family,
    mismatch: (finding.verdict.worst() else finding.verdict.at_least())?.size(),
    figure,
    strain,
    also_stretched: words.also_stretched(finding.verdict),
    density: finding.glass.density,
    stiffness: finding.glass.stiffness,
    deciding_fault,
    other_faults: faults,
  }
}

fn columns_for(outcome: Outcome) -> List<Column> {
  name = column("name", "Glass")
  mismatch = column("mismatch", "Worst mismatch")
  reason = column("deciding_fault", "Why", sortable: false, cell_class: "wrap")
  pin = column("pin", "Pin", cell_class: "pin-cell", has_data: false)
  match outcome {
    :passed => [
      column("rank", "#", sortable: false),
      name,
      mismatch,
      column("density", "g/cm³"),
      column("stiffness", "GPa"),
      pin,
    ]
    :failed | :untested => [name, mismatch, reason, pin]
  }
}

table empty_note(outcome: Outcome) -> Str {
  :passed   => "No glass passes. The other two lists say why."
  :failed   => "No glass fails."
  :untested => "Every glass could be judged."
}
