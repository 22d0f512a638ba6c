// Sorts glasses into those that pass, those that fail and those that can't be tested.
import ./curve { Curve, Ppm }
import ./glass { Glass }
import ./limits { Limits }
import ./mismatch { Pair, Peak, Peaks }
import ./process { Process }

// What a glass is judged against. With no `tolerance`, any mismatch is accepted.
pub data Demands { partner: Curve, process: Process, tolerance: Ppm?, limits: Limits }

pub fn Demands.tolerates(self, peak: Peak) -> Bool {
  claim result == if @tolerance is some(limit) { -limit <= peak.mismatch <= limit }

  peak.size() <= (@tolerance else return true)
}

// A glass is `rejected` for its mismatch, its density or its stiffness.
pub type Verdict = passed(Peaks) | rejected(Peaks) | softens | unmeasured(known: Peaks?)

pub table Outcome | label: Str {
  passed          | "Passed"
  failed          | "Failed"
  untested        | "Untested"
}

pub fn Verdict.outcome(self) -> Outcome {
  match self {
    :passed(_) => :passed
    :rejected(_) | :softens => :failed
    :unmeasured(_) => :untested
  }
}

pub fn Verdict.peaks(self) -> Peaks? {
  match self {
    :passed(peaks) | :rejected(peaks) => peaks
    :softens | :unmeasured(_) => none
  }
}

pub fn Verdict.worst(self) -> Peak? { @peaks()?.worst() }

// How far an untested glass's mismatch goes where it was measured.
pub fn Verdict.known_peaks(self) -> Peaks? {
  if self is :unmeasured(known) { known } else { none }
}

pub fn Verdict.at_least(self) -> Peak? { @known_peaks()?.worst() }

pub fn judge(glass: Glass, demands: Demands) -> Verdict {
  spec stays_hard = every step in demands.process.steps { step.celsius < glass.softens_at }
  spec is_measured = mismatch.are_measured_over(glass.curve, demands.partner, demands.process)

  claim (result is :softens) == not stays_hard
  claim (result.outcome() == :untested) == (stays_hard and not is_measured)
  claim if stays_hard {
    result.peaks() == mismatch.peaks(glass.curve, demands.partner, demands.process)
  }

  claim result.known_peaks()
    == if stays_hard and not is_measured {
      mismatch.known_peaks(glass.curve, demands.partner, demands.process)
    } else {
      none
    }

  claim if result.worst() is some(worst) {
    (result.outcome() == :passed) == (demands.tolerates(worst) and demands.limits.admits(glass))
  }

  if demands.process.hottest().celsius >= glass.softens_at { return :softens }
  peaks = mismatch.peaks(glass.curve, demands.partner, demands.process)
    else return :unmeasured(mismatch.known_peaks(glass.curve, demands.partner, demands.process))

  if demands.tolerates(peaks.worst()) and demands.limits.admits(glass) {
    :passed(peaks)
  } else {
    :rejected(peaks)
  }
}

// The harm to avoid is that someone trusts a glass that passed, and it sags or cracks in her oven.
// This is said of the curves' own values, at any temperature that the bonded pair meets.
pub proof fn a_pass_can_be_trusted(glass: Glass, demands: Demands, celsius: Int) {
  require judge(glass, demands).outcome() == :passed
  require demands.process.passes_through(celsius)

  spec bonded_at = demands.process.steps[demands.process.bond].celsius

  claim celsius < glass.softens_at
  claim glass.curve.at(celsius) is some(glass_now)
    and glass.curve.at(bonded_at) is some(glass_then)
    and demands.partner.at(celsius) is some(partner_now)
    and demands.partner.at(bonded_at) is some(partner_then)
    and if demands.tolerance is some(limit) {
      -limit <= (glass_now - glass_then) - (partner_now - partner_then) <= limit
    }

  claim demands.limits.min_density <= glass.density <= demands.limits.max_density
  claim demands.limits.min_stiffness <= glass.stiffness <= demands.limits.max_stiffness
}

// The harm to avoid is that a verdict hangs on a glass's name, or on where a laboratory put its
// zero. With amounts of zero, this is about an unchanged copy of the glass or of the partner.
pub proof fn a_copy_is_judged_alike(
  glass: Glass,
  demands: Demands,
  twin: Glass,
  twin_partner: Curve,
  amounts: (Ppm, Ppm),
) {
  require twin.density == glass.density and twin.stiffness == glass.stiffness
  require twin.softens_at == glass.softens_at
  require twin.curve.is_shifted(glass.curve, amounts.0)
  require twin_partner.is_shifted(demands.partner, amounts.1)

  claim judge(twin, Demands { ..demands, partner: twin_partner }) == judge(glass, demands)

  mismatch.ignores_the_zeros(
    glass.curve, demands.partner, twin.curve, twin_partner, amounts, demands.process,
  )
}

pub data Finding { glass: Glass, verdict: Verdict }

// Smaller mismatches come first, and glasses with no figure come last.
fn sort_key(figure: Peak?) -> Int { figure?.size().units else Int.max_value() }

// Judges every glass, and puts the closest match first. Ties stay in the order given.
pub fn screen(glasses: [Glass], demands: Demands) -> List<Finding> {
  spec judged = glasses.map(glass => Finding { glass, verdict: judge(glass, demands) })

  claim is_permutation(result, judged)
  claim is_ranked(result)
  claim keeps_ties(result, judged, (a, b) => is_closer(a.verdict.worst(), b.verdict.worst()))

  var findings = glasses.map(glass => Finding { glass, verdict: judge(glass, demands) })
  findings.sort_by(finding => sort_key(finding.verdict.worst()))
  findings
}

spec fn is_closer(a: Peak?, b: Peak?) -> Bool {
  a is some(near) and if b is some(far) { near.size() < far.size() }
}

spec fn is_ranked(findings: [Finding]) -> Bool {
  every later in 0..findings.size {
    every earlier in 0..later {
      if findings[later].verdict.worst() is some(b) {
        findings[earlier].verdict.worst() is some(a) and a.size() <= b.size()
      }
    }
  }
}

spec fn with_outcome(findings: [Finding], outcome: Outcome) -> [Finding] {
  findings.filter(finding => finding.verdict.outcome() == outcome)
}

// One of the three lists that the page shows. The untested have no worst mismatch to be ranked by,
// so they go by what's known of it.
pub fn listed_under(findings: [Finding], outcome: Outcome) -> List<Finding> {
  spec members = with_outcome(findings, outcome)

  claim every finding in result { finding.verdict.outcome() == outcome }
  claim is_permutation(result, members)
  claim if is_ranked(findings) { is_ranked(result) }
  claim if outcome == :untested {
    keeps_ties(result, members, (a, b) => is_closer(a.verdict.at_least(), b.verdict.at_least()))
      and every later in 0..result.size {
        every earlier in 0..later {
          not is_closer(result[later].verdict.at_least(), result[earlier].verdict.at_least())
        }
      }
  } else {
    result == members
  }

  var listed = findings.filter(finding => finding.verdict.outcome() == outcome)
  if outcome == :untested {
    listed.sort_by(finding => sort_key(finding.verdict.at_least()))
  }

  listed
}

// Between them, the three lists have each glass just as often as it was given.
pub proof fn every_glass_is_listed_once(glasses: [Glass], demands: Demands, glass: Glass) {
  spec findings = screen(glasses, demands)
  claim listed_under(findings, :passed).count(it => it.glass == glass)
      + listed_under(findings, :failed).count(it => it.glass == glass)
      + listed_under(findings, :untested).count(it => it.glass == glass)
    == glasses.count(it => it == glass)

  lists_share_out(findings, glass)

  // Each list has the findings with its outcome, whatever order it puts them in.
  sorting_loses_none(findings, :passed, glass)
  sorting_loses_none(findings, :failed, glass)
  sorting_loses_none(findings, :untested, glass)
}

proof fn sorting_loses_none(findings: [Finding], outcome: Outcome, glass: Glass) {
  claim listed_under(findings, outcome).count(it => it.glass == glass)
    == with_outcome(findings, outcome).count(it => it.glass == glass)
}

proof fn lists_share_out(findings: [Finding], glass: Glass) {
  claim with_outcome(findings, :passed).count(it => it.glass == glass)
      + with_outcome(findings, :failed).count(it => it.glass == glass)
      + with_outcome(findings, :untested).count(it => it.glass == glass)
    == findings.count(it => it.glass == glass)

  if findings.size > 0 { lists_share_out(findings[1..], glass) }
}
