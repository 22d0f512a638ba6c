// The notes under the finalists' charts.
import ../charts/line_chart { Line }
import ../charts/missing_lines
import ../rules/curve { Curve }
import ../rules/finalists { Finalist }
import ../state
import ../words

// Says why each line is dashed, or missing. `lines` has those of every chart that's showing.
pub view LineNotes(finalists: [Finalist], lines: [Line]) {
  <div class="line-notes">
    for finalist in finalists key finalist.finding.glass.name {
      glass = finalist.finding.glass
      own = lines.filter(line => line.name == glass.name)
      is_dashed = own.any(line => line.is_dashed)
      is_missing = own.any(line => not line.is_drawn())
      if not is_dashed and not is_missing { continue }
      <p
        class="hint"
        class.dashed-key={is_dashed and own.any(line => line.is_drawn())}
        data-color={finalist.color}
      >
        <strong>"{glass.name}:"</strong>
        if is_dashed { " {words.reason(finalist.finding, state.workspace)}" }
        if is_missing { " {why_missing(glass.curve)}" }
      </p>
    }
  </div>
}

fn why_missing(glass: Curve) -> Text {
  causes = missing_lines.causes(glass, state.demands.partner, state.study.process)
  causes.map(cause => words.why_no_line(cause, state.study)).join(" ")
}
