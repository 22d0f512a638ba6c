// How the page words its figures and its verdicts.
import ./charts/missing_lines { Cause, Unmeasured }
import ./partner_choice { PartnerChoice }
import ./rules/curve { Curve, MeanExpansion, Ppm, Span, quoted_span }
import ./rules/faults { Fault }
import ./rules/glass { Density }
import ./rules/limits { Edge, Limits }
import ./rules/mismatch { Peak }
import ./rules/pasted { Pasted }
import ./rules/process { Process, Step, Warning }
import ./rules/screening { Finding, Verdict }
import ./study { Study }
import ./workspace { Workspace }

// A hyphen is too easy to miss in front of a number.
fn with_minus_sign(number: Str) -> Text { number.replace("-", "−") }

pub fn signed(number: Int) -> Text { with_minus_sign("{number}") }

const unbreakable_space = "\u{a0}"

// A line never breaks between a number and its unit.
fn quantity(number: Str, unit: Str) -> Text { "{number}{unbreakable_space}{unit}" }

// For text that isn't laid out in lines, such as a file's or a control's name.
pub fn with_plain_spaces(text: Str) -> Text { text.replace(unbreakable_space, " ") }

pub fn degrees(celsius: Int) -> Text { quantity(signed(celsius), "°C") }

pub fn range(span: Span) -> Text {
  if span.low == span.high { return degrees(span.low) }
  "{signed(span.low)} to {degrees(span.high)}"
}

pub fn ppm(amount: Ppm) -> Text { quantity(with_minus_sign("{amount}"), "ppm") }

pub fn whole_ppm(amount: Int) -> Text { quantity("{amount}", "ppm") }

pub fn density(amount: Density) -> Text { quantity("{amount}", "g/cm³") }

pub fn stiffness(amount: Int) -> Text { quantity("{amount}", "GPa") }

pub fn mean_expansion(mean: MeanExpansion) -> Text { quantity(with_minus_sign("{mean}"), "ppm/°C") }

pub const why_no_mean: Text = "the readings don't cover {range(quoted_span)}"

pub fn step_name(step: Step) -> Text {
  if step.name.is_blank() { "Unnamed step" } else { step.name }
}

pub fn warning(kind: Warning) -> Str {
  match kind {
    :never_changes => "The temperature never changes after the bond, so these matches mean nothing."
    :never_cools => "The bonded pair never cools to room temperature, so these matches may look better than they are."
  }
}

pub fn limit(limits: Limits, edge: Edge) -> Text {
  notch = limits.notch(edge)
  if edge.is_density() { density(Density.units(notch)) } else { stiffness(notch) }
}

pub fn box(limits: Limits) -> Text {
  "{limits.min_density} to {limit(limits, :max_density)}, {limits.min_stiffness} to {limit(limits, :max_stiffness)}"
}

// Blank if there's no mismatch.
pub fn direction(peak: Peak) -> Str {
  claim (result == "stretched") == (peak.mismatch > 0)
  claim (result == "squeezed") == (peak.mismatch < 0)

  if peak.mismatch > 0 { "stretched" } else if peak.mismatch < 0 { "squeezed" } else { "" }
}

// What a mismatch does to the glass, and where.
pub fn strain(peak: Peak) -> Text {
  claim result.starts_with("stretched") == (peak.mismatch > 0)
  claim result.starts_with("squeezed") == (peak.mismatch < 0)

  if peak.mismatch == 0 { return "no strain" }
  "{direction(peak)} at {degrees(peak.celsius)}"
}

// A mismatch as the lists and the sheet give it: how large it is, and then what it does and where.
pub fn figure(verdict: Verdict) -> (Text, Text)? {
  if verdict.worst() is some(worst) { return (ppm(worst.size()), strain(worst)) }
  known = try verdict.at_least()
  (
    "at least {ppm(known.size())}",
    if known.mismatch == 0 { "no strain so far" } else { strain(known) },
  )
}

// The stretch that the word "squeezed" would hide.
pub fn also_stretched(verdict: Verdict) -> Text? {
  claim (result is not none)
    == ((verdict.peaks() else verdict.known_peaks()) is some(found)
      and found.worst().mismatch < 0
      and found.highest.mismatch > 0)

  peaks = try (verdict.peaks() else verdict.known_peaks())
  if peaks.worst().mismatch >= 0 { return none }
  size = ppm((try peaks.stretch()).size())
  if verdict is :unmeasured(_) { "also stretched at least {size}" } else { "also stretched {size}" }
}

// Glass cracks far sooner when it's stretched, so the harm is to be told that it's squeezed. A
// glass that shrinks more than its partner is held back by it, and so is stretched.
pub proof fn shrinking_more_stretches(glass: Curve, partner: Curve, process: Process) {
  spec bonded_at = process.steps[process.bond].celsius

  claim if mismatch.peaks(glass, partner, process)?.worst() is some(worst) {
    glass.change(worst.celsius, bonded_at) is some(glass_shrinks)
      and partner.change(worst.celsius, bonded_at) is some(partner_shrinks)
      and strain(worst).starts_with("stretched") == (glass_shrinks > partner_shrinks)
      and strain(worst).starts_with("squeezed") == (glass_shrinks < partner_shrinks)
  }
}

// Why a glass is on the list that it's on, and whatever else would keep it from passing.
pub fn reason(finding: Finding, workspace: Workspace) -> Text {
  spec demands = workspace.demands()

  claim if finding.verdict == screening.judge(finding.glass, demands) {
    result
      == if finding.verdict is :passed(_) {
        no_fault
      } else {
        faults.of(finding, demands).map(fault => sentence(fault, workspace.study.partner)).join(" ")
      }
  }

  found = sentences(finding, workspace)
  if found.is_empty() { no_fault } else { found.join(" ") }
}

// One for each fault, of which the first put the glass on its list.
pub fn sentences(finding: Finding, workspace: Workspace) -> List<Text> {
  faults.of(finding, workspace.demands()).map(fault => sentence(fault, workspace.study.partner))
}

const no_fault = "Stays hard, and is within every limit."

fn sentence(fault: Fault, partner: PartnerChoice) -> Text {
  match fault {
    :softens(at, hottest) => "Softens at {degrees(at)}, and the process reaches {degrees(hottest)}."
    :glass_unmeasured(measured, needed) => "Measured from {shortfall(measured, needed)}."
    :partner_unmeasured(measured, needed) =>
      "{partner.label()} was measured from {shortfall(measured, needed)}."
    :mismatch_over(allowed) => "Mismatch is over {whole_ppm(allowed.to_int(:down))}."
    :mismatch_already_over(allowed) =>
      "Mismatch is already over {whole_ppm(allowed.to_int(:down))}."
    :beyond(edge) => "{edge.complaint}."
  }
}

fn shortfall(measured: Span, needed: Span) -> Text {
  "{range(measured)}, but the process needs {range(needed)}"
}

pub fn why_no_line(cause: Cause, study: Study) -> Text {
  match cause {
    :glass(place) => "There's no line because it {unmeasured(place, study.process)}."
    :never_changes => "There's no line because the temperature never changes after the bond."
    :partner(place) => "There's no line of mismatch because {study.partner.noun()} {unmeasured(place, study.process)}."
  }
}

fn unmeasured(place: Unmeasured, process: Process) -> Text {
  bonded_at = degrees(process.bonding().celsius)
  match place {
    :at_bond => "wasn't measured at {bonded_at}"
    :beyond_bond => "wasn't measured beyond the bond at {bonded_at}"
  }
}

pub fn readings(count: Int, measured: Span) -> Text {
  "{count} {if count == 1 { "reading, at" } else { "readings, from" }} {range(measured)}"
}

// How much has been pasted so far.
pub fn tally(so_far: Pasted) -> Text {
  taken_at = so_far.readings.map(reading => reading.celsius)
  found = if taken_at.min() is some(low) and taken_at.max() is some(high) {
    readings(taken_at.size, Span { low, high })
  } else {
    "No readings"
  }

  if so_far.bad_lines.is_empty() { return "{found}." }
  "{found}, and {so_far.bad_lines.size.with_noun("line", "lines")} to mend."
}
