// How the page words its figures and its verdicts.
import ./rules/curve { Curve, Ppm, Span }
import ./rules/glass { Density, Glass }
import ./rules/limits { Edge, Limits }
import ./rules/mismatch { Worst }
import ./rules/process { Process, Step }
import ./rules/screening { Finding }
import ./study { Study }

// A hyphen is too easy to miss in front of a number.
pub fn signed(number: Int) -> Text { "{number}".replace("-", "−") }

// Reads a whole number, with either kind of minus sign.
pub fn read_whole(typed: Str) -> Int? { typed.trim().replace("−", "-").to_int() }

pub fn degrees(celsius: Int) -> Text { "{signed(celsius)} °C" }

pub fn range(span: Span) -> Text {
  if span.low == span.high { return degrees(span.low) }
  "{signed(span.low)} to {degrees(span.high)}"
}

pub fn ppm(amount: Ppm) -> Text { "{amount} ppm".replace("-", "−") }

pub fn step_name(step: Step) -> Text {
  if step.name.is_blank() { "Unnamed step" } else { step.name }
}

pub fn limit(limits: Limits, edge: Edge) -> Text {
  notch = limits.notch(edge)
  if edge.is_density() { "{Density.units(notch)} g/cm³" } else { "{notch} GPa" }
}

pub fn box(limits: Limits) -> Text {
  "{limits.min_density} to {limit(limits, :max_density)}, {limits.min_stiffness} to {limit(limits, :max_stiffness)}"
}

// What the worst mismatch does to the glass, and where.
pub fn strain(worst: Worst) -> Text {
  claim result.starts_with("stretched") == (worst.mismatch > 0)
  claim result.starts_with("squeezed") == (worst.mismatch < 0)

  if worst.mismatch == 0 { return "no strain" }
  "{if worst.mismatch > 0 { "stretched" } else { "squeezed" }} at {degrees(worst.celsius)}"
}

// Glass cracks far sooner when it's stretched, so the harm is to be told that it's squeezed. A
// glass that shrinks more than its partner is held back by it, and so is stretched.
pub proof fn shrinking_more_stretches(glass: Curve, partner: Curve, process: Process) {
  spec bonded_at = process.steps[process.bond].celsius

  claim if mismatch.worst(glass, partner, process) is some(worst) {
    glass.change(worst.celsius, bonded_at) is some(glass_shrinks)
      and partner.change(worst.celsius, bonded_at) is some(partner_shrinks)
      and strain(worst).starts_with("stretched") == (glass_shrinks > partner_shrinks)
      and strain(worst).starts_with("squeezed") == (glass_shrinks < partner_shrinks)
  }
}

// Why a glass is on the list that it's on.
pub fn reason(finding: Finding, study: Study) -> Text {
  match finding.verdict {
    :passed(_) => "Stays hard, and is within every limit."
    :rejected(worst) => broken_limits(finding.glass, worst, study).join(" ")
    :softens => {
      hottest = degrees(study.process.hottest().celsius)
      "Softens at {degrees(finding.glass.softens_at)}, and the process reaches {hottest}."
    }
    :unmeasured => missing_measurements(finding.glass, study)
  }
}

fn broken_limits(glass: Glass, worst: Worst, study: Study) -> List<Text> {
  var complaints = List<Text>()
  if study.tolerance is some(tolerance) and not study.demands().tolerates(worst) {
    complaints.push("Mismatch is over {tolerance} ppm.")
  }

  for edge in Edge.all {
    if study.limits.is_beyond(edge, glass) { complaints.push("{edge.complaint}.") }
  }

  complaints
}

fn missing_measurements(glass: Glass, study: Study) -> Text {
  needed = study.process.bonded_span()
  shortfall = if glass.curve.measured().contains(needed) {
    "{study.partner.label} was measured from {range(study.partner.curve().measured())}"
  } else {
    "Measured from {range(glass.curve.measured())}"
  }

  "{shortfall}, but the process needs {range(needed)}."
}
