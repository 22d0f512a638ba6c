// The materials that a glass can be bonded to. Their curves are only loosely like the real ones.
import ../rules/curve { Curve }
import ./made_up { curve_from }

pub table Partner  | label: Str         | use: Str {
  silicon          | "Silicon"          | "Backplanes for microdisplays"
  polyimide        | "Polyimide"        | "Film for flexible panels"
  kovar            | "Kovar"            | "An alloy for sealed packages"
  molybdenum       | "Molybdenum"       | "Electrodes and heat spreaders"
  gallium_arsenide | "Gallium arsenide" | "Wafers for red emitters"
  sapphire         | "Sapphire"         | "Wafers for blue and green emitters"
  titanium         | "Titanium"         | "Cases for wearables"
  steel            | "Stainless steel"  | "Foil substrates and frames"
}

// The label as it's written in the middle of a sentence. Kovar is a trade name.
pub fn Partner.noun(self) -> Text {
  if self == :kovar { @label } else { @label.lower_ascii() }
}

const curves: List<Curve> = Partner.all.map(partner => invent_curve(partner))

pub fn Partner.curve(self) -> Curve { curves[Int(self)] }

fn invent_curve(partner: Partner) -> Curve {
  match partner {
    :silicon => curve_from([(-80, 1.5), (20, 2.6), (130, 3.3), (300, 3.9), (800, 4.4)], -80, 800)
    :polyimide => curve_from([(0, 2.4), (200, 3.1), (340, 4.4), (460, 8.5)], 0, 460)
    :kovar => curve_from([(-80, 6.4), (200, 4.8), (400, 4.3), (480, 10.5), (700, 15.0)], -80, 700)
    :molybdenum => curve_from([(-100, 4.1), (20, 4.8), (300, 5.4), (900, 6.2)], -100, 900)
    :gallium_arsenide => curve_from([(-60, 5.1), (20, 5.7), (300, 6.7), (600, 7.2)], -60, 600)
    :sapphire => curve_from([(-60, 4.3), (20, 5.4), (200, 7.0), (500, 8.2), (900, 8.9)], -60, 900)
    :titanium => curve_from([(-60, 7.8), (20, 8.5), (300, 9.7), (650, 10.6)], -60, 650)
    :steel => curve_from([(-60, 9.3), (20, 10.0), (300, 11.2), (750, 12.6)], -60, 750)
  }
}

test "each partner gets its own curve" {
  expect Partner.silicon.curve().change(20, 30) == some(26.0)
  expect Partner.steel.curve().change(20, 30) == some(100.0)
}
