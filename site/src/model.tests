// A slow, plain model of the three lists, written from README.md. It takes its readings from the
// catalog, but calls nothing in rules/ or words.stet, so that a slip there isn't repeated here.
import ./catalog/glasses
import ./catalog/partners { Partner }
import ./materials { MyGlass, MyPartner }
import ./rules/curve { Curve, Reading }
import ./rules/glass { Glass }
import ./rules/limits { Limits }

// The defaults are the study that the page opens with.
pub data Choices {
  partner: Partner = :silicon,
  steps: List<Int> = [520, 380, 20, 260, -40],
  bond: Int = 1,
  tolerance: Int? = 200,
  limits: Limits = Limits {},
  my_glasses: List<MyGlass> = [],

  // If there's one, it's chosen in place of `partner`.
  my_partner: MyPartner? = none,
}

pub fn Choices.partner_curve(self) -> Curve { @my_partner?.curve else @partner.curve() }

// A mismatch in tenths of a ppm, which is positive where the glass is stretched.
pub data Peak { tenths: Int, celsius: Int }

pub data Row {
  glass: Glass,
  list: Text,
  worst: Peak?,
  stretch: Peak?,
  squeeze: Peak?,
  at_least: Peak?,
  stretch_at_least: Peak?,
  faults: List<Text>,
}

pub fn Row.why(self) -> Text {
  if @faults.is_empty() { "Stays hard, and is within every limit." } else { @faults.join(" ") }
}

pub const lists: List<Text> = ["Passed", "Failed", "Untested"]

// The whole catalog, and then my glasses. Within each list, the closest match comes first.
pub fn ranking(choices: Choices) -> List<Row> {
  mine = choices.my_glasses.map(it => Glass {
    name: it.name,
    family: "My glass",
    density: it.density,
    stiffness: it.stiffness,
    softens_at: it.softens_at,
    curve: it.curve,
  })

  (glasses.all + mine)
    .map(glass => row_for(glass, choices))
    .sorted_by(row => (row.worst else row.at_least)?.tenths.abs() else Int.max_value())
}

pub fn warnings(choices: Choices) -> List<Text> {
  bonded = choices.steps[choices.bond..]
  var found = List<Text>()
  if bonded.all(celsius => celsius == bonded[0]) {
    found.push("The temperature never changes after the bond, so these matches mean nothing.")
  }

  if bonded.all(celsius => celsius > 30) {
    found.push(
      "The bonded pair never cools to room temperature, so these matches may look better than they are."
    )
  }

  found
}

fn row_for(glass: Glass, choices: Choices) -> Row {
  hottest = choices.steps.max() else panic("there's a step")
  softens = hottest >= glass.softens_at
  partner = choices.my_partner.map(it => Text(it.name)) else Text(choices.partner.label)
  gaps = gaps_in(glass.curve, "Measured", choices)
    + gaps_in(choices.partner_curve(), "{partner} was measured", choices)
  met: List<Peak> = if softens or not gaps.is_empty() { [] } else { walk(glass, choices) }
  known: List<Peak> = if softens or gaps.is_empty() { [] } else { walk(glass, choices) }
  at_least = largest(known)
  stretch_at_least = largest(known.filter(peak => peak.tenths > 0))
  worst = largest(met)
  stretch = largest(met.filter(peak => peak.tenths > 0))
  squeeze = largest(met.filter(peak => peak.tenths < 0))

  var why = List<Text>()
  if softens {
    why.push(
      "Softens at {signed(glass.softens_at)} °C, and the process reaches {signed(hottest)} °C."
    )
  }

  why.extend(gaps)
  if worst is some(peak) and choices.tolerance is some(ppm) and peak.tenths.abs() > ppm * 10 {
    why.push("Mismatch is over {ppm} ppm.")
  }

  if at_least is some(peak) and choices.tolerance is some(ppm) and peak.tenths.abs() > ppm * 10 {
    why.push("Mismatch is already over {ppm} ppm.")
  }

  if glass.density < choices.limits.min_density { why.push("Too light.") }
  if glass.density > choices.limits.max_density { why.push("Too dense.") }
  if glass.stiffness < choices.limits.min_stiffness { why.push("Too flexible.") }
  if glass.stiffness > choices.limits.max_stiffness { why.push("Too stiff.") }

  list = if why.is_empty() {
    "Passed"
  } else if softens or gaps.is_empty() {
    "Failed"
  } else {
    "Untested"
  }

  Row { glass, list, worst, stretch, squeeze, at_least, stretch_at_least, faults: why }
}

fn gaps_in(curve: Curve, opening: Str, choices: Choices) -> List<Text> {
  bonded = choices.steps[choices.bond..].sorted()
  if bonded.all(celsius => length_at(curve.readings, celsius) is not none) { return [] }
  taken_at = curve.readings.map(reading => Int(reading.celsius)).sorted()
  measured = range(taken_at[0], taken_at[taken_at.size - 1])
  ["{opening} from {measured}, but the process needs {range(bonded[0], bonded[bonded.size - 1])}."]
}

// The mismatch on the way from each step to the next, a degree at a time, where it was measured.
fn walk(glass: Glass, choices: Choices) -> List<Peak> {
  var celsius = choices.steps[choices.bond]
  var met: List<Peak> = [
    Peak { tenths: mismatch_at(glass, choices, celsius) else return [], celsius },
  ]
  for next in choices.steps[choices.bond..] {
    while celsius != next {
      celsius += if next > celsius { 1 } else { -1 }
      met.push(Peak { tenths: mismatch_at(glass, choices, celsius) else continue, celsius })
    }
  }

  met
}

// Of two equal peaks, it takes the colder.
fn largest(met: [Peak]) -> Peak? { met.max_by(peak => (peak.tenths.abs(), -peak.celsius)) }

// These three are in tenths of a ppm.
pub fn mismatch_at(glass: Glass, choices: Choices, celsius: Int) -> Int? {
  (try growth_at(choices.partner_curve(), choices, celsius))
    - (try growth_at(glass.curve, choices, celsius))
}

pub fn growth_at(curve: Curve, choices: Choices, celsius: Int) -> Int? {
  (try length_at(curve.readings, celsius))
    - (try length_at(curve.readings, choices.steps[choices.bond]))
}

// The readings may be in any order.
pub fn length_at(readings: [Reading], celsius: Int) -> Int? {
  var down = 2000, up = 2000, below = 0, above = 0
  for reading in readings {
    away = reading.celsius - celsius
    if 0 <= -away < down { (down, below) = (-away, reading.ppm.units) }
    if 0 <= away < up { (up, above) = (away, reading.ppm.units) }
  }

  if down == 2000 or up == 2000 { return none }
  if down == 0 { return below }
  (line, width) = (below * up + above * down, up + down)
  line.floor_div(width) + if 2 * line.floor_mod(width) >= width { 1 } else { 0 }
}

// The bare number, with a plain hyphen. A hundredth of a ppm/°C is 28 tenths of a ppm over the
// range.
pub fn mean_expansion(readings: [Reading]) -> Text? {
  tenths = (try length_at(readings, 300)) - (try length_at(readings, 20))
  hundredths = tenths.floor_div(28) + if tenths.floor_mod(28) >= 14 { 1 } else { 0 }
  sign = if hundredths < 0 { "-" } else { "" }
  "{sign}{hundredths.abs() / 100}.{(hundredths.abs() % 100).zero_pad(2)}"
}

pub fn Peak.size(self) -> Text { "{@tenths.abs() / 10}.{@tenths.abs() % 10}" }

pub fn signed(number: Int) -> Text {
  if number < 0 { "−{-number}" } else { "{number}" }
}

fn range(low: Int, high: Int) -> Text {
  if low == high { "{signed(low)} °C" } else { "{signed(low)} to {signed(high)} °C" }
}
