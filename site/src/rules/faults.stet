// All that stands between a glass and a pass.
import ./curve { Ppm, Span }
import ./glass { Glass }
import ./limits { Edge }
import ./process { Process }
import ./screening { Demands, Finding }

// Each fault has the figures that its sentence quotes.
pub type Fault =
  | softens(at: Int, hottest: Int)
  | glass_unmeasured(measured: Span, needed: Span)
  | partner_unmeasured(measured: Span, needed: Span)
  | mismatch_over(allowed: Ppm)
  | mismatch_already_over(allowed: Ppm)
  | beyond(Edge)

pub spec fn Fault.is_true(self, glass: Glass, demands: Demands) -> Bool {
  match self {
    :softens(at, hottest) =>
      at == glass.softens_at and at <= hottest and peaks_at(demands.process, hottest)
    :glass_unmeasured(measured, needed) =>
      measured == glass.curve.measured() and falls_short(measured, needed, demands.process)
    :partner_unmeasured(measured, needed) =>
      measured == demands.partner.measured() and falls_short(measured, needed, demands.process)

    // A glass that softens or is untested has no worst mismatch.
    :mismatch_over(allowed) => demands.tolerance == allowed
      and screening.judge(glass, demands).worst() is some(worst)
      and (worst.mismatch > allowed or worst.mismatch < -allowed)
    :mismatch_already_over(allowed) => demands.tolerance == allowed
      and screening.judge(glass, demands).at_least() is some(known)
      and (known.mismatch > allowed or known.mismatch < -allowed)
    :beyond(:min_density) => glass.density < demands.limits.min_density
    :beyond(:max_density) => glass.density > demands.limits.max_density
    :beyond(:min_stiffness) => glass.stiffness < demands.limits.min_stiffness
    :beyond(:max_stiffness) => glass.stiffness > demands.limits.max_stiffness
  }
}

spec fn peaks_at(process: Process, celsius: Int) -> Bool {
  (any step in process.steps { step.celsius == celsius })
    and every step in process.steps { step.celsius <= celsius }
}

spec fn falls_short(measured: Span, needed: Span, process: Process) -> Bool {
  needed == process.bonded_span() and (needed.low < measured.low or needed.high > measured.high)
}

// `finding` has to be what `demands` made of its glass.
pub fn of(finding: Finding, demands: Demands) -> List<Fault> {
  spec is_current = finding.verdict == screening.judge(finding.glass, demands)

  // Each fault that's named is true, and each that's true is named.
  claim if is_current {
    every fault: Fault { result.has(fault) == fault.is_true(finding.glass, demands) }
  }

  // Only a glass that passed has none, and the first is one that put the glass on its list.
  claim if is_current {
    match finding.verdict {
      :passed(_) => result.is_empty()
      :softens => result.first() is some(:softens(_, _))
      :unmeasured(_) => result.first() is some(:glass_unmeasured(_, _) | :partner_unmeasured(_, _))
      :rejected(_) => result.first() is some(:mismatch_over(_) | :beyond(_))
    }
  }

  (glass, needed) = (finding.glass, demands.process.bonded_span())
  var faults = List<Fault>()
  if finding.verdict is :softens {
    faults.push(:softens(glass.softens_at, demands.process.hottest().celsius))
  }

  if not glass.curve.measured().contains(needed) {
    faults.push(:glass_unmeasured(glass.curve.measured(), needed))
  }

  if not demands.partner.measured().contains(needed) {
    faults.push(:partner_unmeasured(demands.partner.measured(), needed))
  }

  if demands.tolerance is some(allowed)
      and finding.verdict.worst() is some(worst)
      and not demands.tolerates(worst) {
    faults.push(:mismatch_over(allowed))
  }

  if demands.tolerance is some(allowed)
      and finding.verdict.at_least() is some(known)
      and not demands.tolerates(known) {
    faults.push(:mismatch_already_over(allowed))
  }

  for edge in Edge.all {
    if demands.limits.is_beyond(edge, glass) { faults.push(:beyond(edge)) }
  }

  faults
}
