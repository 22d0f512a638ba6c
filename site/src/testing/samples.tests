// The curves, materials and studies that tests share.
import ../materials { Materials, MyGlass, MyPartner }
import ../model { Choices }
import ../rules/curve { Celsius, Curve, Ppm, Reading }
import ../rules/process { Process }
import ../study { Study, Tolerance }
import ../workspace { Workspace }

pub fn curve_of(readings: [(Int, Ppm)]) -> Curve {
  Curve.of(readings.map(((celsius, ppm)) => Reading { celsius, ppm }))
    else panic("the test's curve is valid")
}

// A curve like the catalog's, from readings in whole ppm.
pub fn every_ten_degrees(start: Int, lengths: [Int]) -> Curve {
  curve_of(List.filled_by(lengths.size, i => (start + 10 * i, Ppm.units(10 * lengths[i]))))
}

pub fn process_of(temperatures: [Celsius], bond: Size = 0) -> Process {
  Process.of(temperatures.map(celsius => ("At {celsius}", celsius)), bond)
    else panic("the test's process is valid")
}

const melt_points: List<(Int, Ppm)> = [
  (25, 0.0), (100, 225.0), (175, 480.5), (250, 755.0), (325, 1040.0), (400, 1340.0), (-50, -170.0),
]

// Melt 7, under any name. It's the best match in the first example, at 21.0 ppm.
pub fn melt(name: Str) -> MyGlass {
  MyGlass { name, density: 2.45, stiffness: 74, softens_at: 971, curve: curve_of(melt_points) }
}

// Melt 7's readings for `type_readings`, with `shift` added to each: "25, 0 / 100, 225 / …".
pub fn melt_readings(shift: Ppm = 0.0) -> Text {
  melt_points.map(((celsius, ppm)) => "{celsius}, {ppm + shift}".replace(".0", "")).join(" / ")
}

pub const melt_with_heading: Text = "Temp (°C), dL/L0 (ppm) / {melt_readings()}"

// What the page says of those readings.
pub const melt_summary = "7 readings, from −50 to 400 °C"

// The same as the example of a sealed window.
pub const kovar_study = Choices {
  partner: :kovar,
  steps: [470, 20, 150, -55],
  bond: 0,
  tolerance: 300,
}

// The widest names and figures that there can be.
pub fn outsized() -> Choices {
  (rising, falling) = (
    curve_of([(-100, -100_000.0), (900, 100_000.0)]),
    curve_of([(-100, 100_000.0), (900, -100_000.0)]),
  )
  glasses = [("W", falling), ("M", rising), ("@", curve_of([(0, 100_000.0), (900, -100_000.0)]))]
  Choices {
    steps: [900, -100],
    bond: 0,
    my_glasses: glasses.map(((letter, curve)) => MyGlass { ..melt(letter.repeat(30)), curve }),
    my_partner: MyPartner { name: "W".repeat(30), curve: rising },
  }
}

pub fn workspace_of(choices: Choices, pinned: [Text] = [], step_name: Str = "") -> Workspace {
  steps = choices.steps.map(celsius => (Text(step_name), Celsius(celsius)))
  var mine = Materials()
  var study = Study {
    partner: :catalog(choices.partner),
    process: Process.of(steps, choices.bond) else panic("the test's process is valid"),
    tolerance: choices.tolerance.map(ppm => Tolerance(ppm)),
    limits: choices.limits,
  }

  for glass in choices.my_glasses { mine.save_glass(glass, none) }
  if choices.my_partner is some(partner) {
    mine.save_partner(partner, none)
    study.partner = :mine(partner.name)
  }

  for name in pinned { expect study.pins.toggle(name) }
  Workspace(study, mine)
}
