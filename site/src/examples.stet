// Studies to start from.
import ./catalog/partners { Partner }
import ./rules/curve { Celsius }
import ./rules/process { Process }
import ./study { Study, Tolerance }

pub table Example | label: Str {
  microdisplay    | "A microdisplay's cover, on silicon"
  carrier         | "A carrier for polyimide film"
  window          | "A sealed window, in Kovar"
  emitters        | "A lid for micro-LEDs, on sapphire"
  watch           | "A watch face, in titanium"
}

pub fn Example.study(self) -> Study {
  match self {
    :microdisplay => study_of(
      :silicon,
      [("Anneal", 520), ("Anodic bond", 380), ("Cool", 20), ("Reflow", 260), ("Cold test", -40)],
      bond: 1,
      tolerance: 200,
    )
    :carrier => study_of(
      :polyimide,
      [("Dry", 120), ("Cure the film", 350), ("Cool", 20), ("Transistors", 430), ("Lift off", 20)],
      bond: 1,
      tolerance: 180,
    )
    :window => study_of(
      :kovar,
      [("Frit seal", 470), ("Cool", 20), ("Burn in", 150), ("Cold test", -55)],
      tolerance: 300,
    )
    :emitters => study_of(
      :sapphire,
      [("Solder seal", 300), ("Cool", 20), ("Reflow", 260), ("Storage", -20)],
      tolerance: 250,
    )
    :watch => study_of(
      :titanium,
      [("Frit seal", 480), ("Cool", 20), ("Coating", 120), ("Winter", -30)],
      tolerance: 500,
    )
  }
}

fn study_of(
  partner: Partner,
  steps: [(Text, Celsius)],
  bond: Size = 0,
  tolerance: Tolerance? = none,
) -> Study {
  process = Process.of(steps, bond) else panic("the example has a bonding step")
  Study { partner: :catalog(partner), process, tolerance }
}
