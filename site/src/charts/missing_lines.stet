// Why a finalist is missing from a chart.
import ../rules/curve { Curve }
import ../rules/process { Process }

pub type Cause = glass(Unmeasured) | never_changes | partner(Unmeasured)

// Where a curve lacks the measurements that a line needs.
pub type Unmeasured = at_bond | beyond_bond

// Every line starts from the bond, and a line of mismatch needs the partner's curve as well as the
// glass's. Each curve is looked at alone, so there's no cause if they leave the bond in opposite
// directions, though they then share just one point.
pub fn causes(glass: Curve, partner: Curve, process: Process) -> List<Cause> {
  var found = List<Cause>()
  if where_unmeasured(glass, process) is some(place) {
    found.push(:glass(place))
  } else if process.warnings().has(:never_changes) {
    found.push(:never_changes)
  }

  if where_unmeasured(partner, process) is some(place) { found.push(:partner(place)) }
  found
}

// What keeps a curve from being followed away from the bond, if anything does.
fn where_unmeasured(curve: Curve, process: Process) -> Unmeasured? {
  if not curve.measured().has(process.bonding().celsius) { return :at_bond }
  needed = process.bonded_span()
  known = try curve.measured().shared_with(needed)
  if known == needed or known.low < known.high { none } else { :beyond_bond }
}
