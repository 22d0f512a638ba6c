// How far a glass and its partner drift apart in length, once they've been bonded.
import ./curve { Curve, Ppm, Span }
import ./process { Process }

// A glass and its partner, which are the same length at the temperature where they were bonded.
pub data Pair { glass: read Curve, partner: read Curve, bonded_at: Int }

// How much longer the partner would be than the glass, if both were free. Where that's positive
// the glass is stretched, and where it's negative the glass is squeezed.
pub fn Pair.mismatch_at(self, celsius: Int) -> Ppm? {
  claim (result is not none) == (@is_measured_at(celsius) and @is_measured_at(@bonded_at))
  claim if result is some(ppm) and celsius == @bonded_at { ppm == 0 }
  claim if result is some(ppm) {
    @glass.at(celsius) is some(glass_now)
      and @glass.at(@bonded_at) is some(glass_then)
      and @partner.at(celsius) is some(partner_now)
      and @partner.at(@bonded_at) is some(partner_then)
      and ppm == (partner_now - partner_then) - (glass_now - glass_then)
  }

  (try @gap_at(celsius)) - (try @gap_at(@bonded_at))
}

// Each curve has its own zero, so only a change in this means anything.
fn Pair.gap_at(self, celsius: Int) -> Ppm? { (try @partner.at(celsius)) - (try @glass.at(celsius)) }

pub fn Pair.is_measured_at(self, celsius: Int) -> Bool {
  @glass.measured().has(celsius) and @partner.measured().has(celsius)
}

// Whether both curves were measured at every temperature that the bonded pair passes through.
pub spec fn are_measured_over(glass: Curve, partner: Curve, process: Process) -> Bool {
  glass.measured().contains(process.bonded_span())
    and partner.measured().contains(process.bonded_span())
}

// A stretch or a squeeze at its greatest, and the temperature where that comes.
// Its bound follows from that of the four readings that a mismatch is made of.
pub data Peak { mismatch: Ppm, celsius: Int } where -400_000 <= mismatch <= 400_000

pub fn Peak.size(self) -> Ppm {
  claim result >= 0 and (result == @mismatch or result == -@mismatch)

  @mismatch.abs()
}

// How far the mismatch goes each way. It's zero at the bond, so both can't be on one side of that.
pub type Peaks { pub readonly highest: Peak, pub readonly lowest: Peak }
  claim @lowest.mismatch <= 0 <= @highest.mismatch

pub fn Peaks.stretch(self) -> Peak? {
  if @highest.mismatch > 0 { @highest } else { none }
}

pub fn Peaks.squeeze(self) -> Peak? {
  if @lowest.mismatch < 0 { @lowest } else { none }
}

pub fn Peaks.worst(self) -> Peak {
  claim result.size() == max(@stretch()?.size() else 0, @squeeze()?.size() else 0)

  if @highest.size() == @lowest.size() {
    return if @highest.celsius < @lowest.celsius { @highest } else { @lowest }
  }

  if @highest.size() > @lowest.size() { @highest } else { @lowest }
}

// Whether the pair has these peaks within the span, and none that's further out, or as far out and
// colder.
spec fn Pair.has_peaks(self, span: Span, highest: Peak, lowest: Peak) -> Bool {
  span.has(highest.celsius)
    and @mismatch_at(highest.celsius) == highest.mismatch
    and span.has(lowest.celsius)
    and @mismatch_at(lowest.celsius) == lowest.mismatch
    and every celsius: Int {
      if span.has(celsius) and @mismatch_at(celsius) is some(ppm) {
        lowest.mismatch <= ppm <= highest.mismatch
          and (celsius >= highest.celsius or ppm < highest.mismatch)
          and (celsius >= lowest.celsius or ppm > lowest.mismatch)
      }
    }
}

fn Pair.peaks_over(self, span: Span) -> Peaks? {
  proved require span.has(@bonded_at)
  claim (result is not none) == (@is_measured_at(span.low) and @is_measured_at(span.high))
  claim if result is some(found) { @has_peaks(span, found.highest, found.lowest) }

  if not @is_measured_at(span.low) or not @is_measured_at(span.high) { return none }

  // Reading a curve takes a search, so the bond is read just once.
  gap_at_bond = try @gap_at(@bonded_at)
  first = try @mismatch_at(span.low)
  var highest = Peak { mismatch: first, celsius: span.low }, lowest = highest
  for celsius in span.low + 1..span.high + 1 {
    invariant @has_peaks(Span { low: span.low, high: celsius - 1 }, highest, lowest)

    mismatch = (try @gap_at(celsius)) - gap_at_bond
    if mismatch > highest.mismatch { highest = Peak { mismatch, celsius } }
    if mismatch < lowest.mismatch { lowest = Peak { mismatch, celsius } }
  }

  Peaks { highest, lowest }
}

// Whether the pair really meets this mismatch, and where it was measured never meets a larger one,
// or as large a one that's colder.
spec fn Pair.is_worst(self, found: Peak, process: Process) -> Bool {
  process.passes_through(found.celsius)
    and @mismatch_at(found.celsius) == found.mismatch
    and every celsius: Int {
      if process.passes_through(celsius) and @mismatch_at(celsius) is some(ppm) {
        -found.size() <= ppm <= found.size()
          and if celsius < found.celsius { -found.size() < ppm < found.size() }
      }
    }
}

// Returns none if the process takes the bonded pair outside either curve's measured range.
pub fn peaks(glass: Curve, partner: Curve, process: Process) -> Peaks? {
  spec bonded = Pair { glass, partner, bonded_at: process.steps[process.bond].celsius }

  claim (result is not none) == are_measured_over(glass, partner, process)
  claim (result is not none) == every celsius: Int {
    if process.passes_through(celsius) {
      glass.at(celsius) is not none and partner.at(celsius) is not none
    }
  }

  claim if result is some(found) {
    bonded.has_peaks(process.bonded_span(), found.highest, found.lowest)
  }

  claim if result is some(found) { bonded.is_worst(found.worst(), process) }

  span = process.bonded_span()

  // The pair reaches both ends of the span, so a curve that misses either one misses the process.
  prove process.passes_through(span.low) and process.passes_through(span.high)
  Pair { glass, partner, bonded_at: process.bonding().celsius }.peaks_over(span)
}

// The harm to avoid is that a stretch, which is what cracks glass, goes unreported. Wherever the
// glass has shrunk more than its partner, its greatest stretch is at least the difference.
pub proof fn no_stretch_is_hidden(glass: Curve, partner: Curve, process: Process, celsius: Int) {
  require process.passes_through(celsius)

  spec bonded_at = process.steps[process.bond].celsius

  claim if peaks(glass, partner, process) is some(found) {
    glass.change(celsius, bonded_at) is some(glass_shrinks)
      and partner.change(celsius, bonded_at) is some(partner_shrinks)
      and if glass_shrinks > partner_shrinks {
        found.stretch() is some(stretch) and stretch.size() >= glass_shrinks - partner_shrinks
      }
  }
}

// Nor is any reading stepped over, however close its neighbors are. This is said of the glass's.
pub proof fn every_reading_counts(glass: Curve, partner: Curve, process: Process) {
  spec bonded_at = process.steps[process.bond].celsius

  claim if peaks(glass, partner, process) is some(found) {
    every reading in glass.readings {
      if process.passes_through(reading.celsius) {
        partner.change(bonded_at, reading.celsius) is some(partner_grows)
          and glass.at(bonded_at) is some(glass_then)
          and found.lowest.mismatch
            <= partner_grows - (reading.ppm - glass_then)
            <= found.highest.mismatch
      }
    }
  }
}

// The peaks over those temperatures of the bonded pair at which both curves were measured.
pub fn known_peaks(glass: Curve, partner: Curve, process: Process) -> Peaks? {
  spec bonded = Pair { glass, partner, bonded_at: process.steps[process.bond].celsius }

  claim (result is not none)
    == (glass.at(bonded.bonded_at) is not none and partner.at(bonded.bonded_at) is not none)
  claim if result is some(found) {
    bonded.has_peaks(process.bonded_span(), found.highest, found.lowest)
  }

  claim if result is some(found) { bonded.is_worst(found.worst(), process) }

  pair = Pair { glass, partner, bonded_at: process.bonding().celsius }
  if not pair.is_measured_at(pair.bonded_at) { return none }
  measured = try glass.measured().shared_with(partner.measured())
  pair.peaks_over(try measured.shared_with(process.bonded_span()))
}

pub proof fn ignores_the_zeros(
  glass: Curve,
  partner: Curve,
  twin: Curve,
  twin_partner: Curve,
  amounts: (Ppm, Ppm),
  process: Process,
) {
  require twin.is_shifted(glass, amounts.0) and twin_partner.is_shifted(partner, amounts.1)
  claim peaks(twin, twin_partner, process) == peaks(glass, partner, process)
  claim known_peaks(twin, twin_partner, process) == known_peaks(glass, partner, process)

  bonded_at = process.bonding().celsius
  (pair, twins) =
    (Pair { glass, partner, bonded_at }, Pair { glass: twin, partner: twin_partner, bonded_at })
  prove every celsius: Int { twins.mismatch_at(celsius) == pair.mismatch_at(celsius) } by {
    // Each curve moves as much here as at the bond, so the amount cancels out.
    curve.shifts_evenly(twin, glass, amounts.0, celsius)
    curve.shifts_evenly(twin, glass, amounts.0, bonded_at)
    curve.shifts_evenly(twin_partner, partner, amounts.1, celsius)
    curve.shifts_evenly(twin_partner, partner, amounts.1, bonded_at)
  }
}

// Whether `longer` has all of a curve's values, and perhaps some beyond its ends.
spec fn carries_on(longer: Curve, curve: Curve, bonded_at: Int) -> Bool {
  every celsius: Int {
    if curve.change(bonded_at, celsius) is some(ppm) { longer.change(bonded_at, celsius) == ppm }
  }
}

// The harm to avoid is that a glass is given up for a figure that more measurements would take
// back. Neither the new figure nor, once the curves cover the process, the worst mismatch is any
// smaller, and the same goes for the stretch.
pub proof fn measuring_further_never_lowers_it(
  glass: Curve,
  partner: Curve,
  longer_glass: Curve,
  longer_partner: Curve,
  process: Process,
) {
  require carries_on(longer_glass, glass, process.bonding().celsius)
  require carries_on(longer_partner, partner, process.bonding().celsius)
  claim if known_peaks(glass, partner, process) is some(before) {
    known_peaks(longer_glass, longer_partner, process) is some(after)
      and after.is_no_less_than(before)
      and if peaks(longer_glass, longer_partner, process) is some(found) {
        found.is_no_less_than(before)
      }
  }
}

spec fn Peaks.is_no_less_than(self, other: Peaks) -> Bool {
  @worst().size() >= other.worst().size() and @highest.mismatch >= other.highest.mismatch
}

// `peaks` only looks at whole degrees. This shows that it misses nothing between them, at any
// fraction `part / parts` of the way from one to the next. Both sides are multiplied by `parts`.
pub proof fn nothing_worse_between_degrees(
  glass: Curve,
  partner: Curve,
  process: Process,
  celsius: Int,
  part: Int,
  parts: Int,
) {
  require process.passes_through(celsius) and process.passes_through(celsius + 1)
  require 0 < part < parts
  claim if peaks(glass, partner, process)?.worst() is some(found) {
    bonded_at = process.bonding().celsius
    gap = partner.scaled_at(celsius, part, parts) - glass.scaled_at(celsius, part, parts)
    gap_at_bond = partner.scaled_at(bonded_at, 0, parts) - glass.scaled_at(bonded_at, 0, parts)
    -found.size().units * parts <= gap - gap_at_bond <= found.size().units * parts
  }

  if peaks(glass, partner, process)?.worst() is some(found) {
    pair = Pair { glass, partner, bonded_at: process.bonding().celsius }
    if pair.mismatch_at(celsius) is some(below) and pair.mismatch_at(celsius + 1) is some(above) {
      // Each curve is straight between whole degrees, so this is a blend of two that `peaks` saw.
      prove partner.scaled_at(celsius, part, parts) - glass.scaled_at(celsius, part, parts) - (
        partner.scaled_at(pair.bonded_at, 0, parts) - glass.scaled_at(pair.bonded_at, 0, parts)
      ) == below.units * (parts - part) + above.units * part
    }
  }
}
