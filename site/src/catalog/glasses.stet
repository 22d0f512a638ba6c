// The laboratory's catalog, which is read from glasses.csv as the page is built.
import csv
import ../rules/curve { Celsius }
import ../rules/glass { Density, Glass, Ingredient, SofteningPoint, Stiffness }
import ./made_up { Coefficient }

// `coefficient` is the glass's at 20 °C, and `rise` is what each hundred degrees adds to it.
data Entry {
  name: Text,
  family: Text,
  density: Density,
  stiffness: Stiffness,
  softens_at: SofteningPoint,
  measured_from: Celsius,
  measured_to: Celsius,
  coefficient: Coefficient,
  rise: Coefficient,
  silica: Int,
  boria: Int,
  alumina: Int,
  alkalis: Int,
  alkaline_earths: Int,
  heavy_oxides: Int,
}

Entry is csv.Csv

const source: Str = embed "glasses.csv"

pub const all: List<Glass> = read_catalog(source)
pub const names: List<Text> = all.map(glass => glass.name)

fn read_catalog(text: Str) -> List<Glass> {
  entries = csv.decode<Entry>(text, ',') catch problem { panic("glasses.csv: {problem}") }
  entries.map(entry => entry.glass())
}

fn Entry.glass(self) -> Glass {
  Glass {
    name: @name,
    family: @family,
    composition: @composition(),
    density: @density,
    stiffness: @stiffness,
    softens_at: @softens_at,
    curve: made_up.curve_from(@knots(), @measured_from, @measured_to),
  }
}

// A glass's coefficient climbs slowly, and then steeply in the last degrees before it softens.
fn Entry.knots(self) -> List<(Int, Coefficient)> {
  knee = @softens_at - 60
  at_knee = @coefficient + (@rise * (knee - 20)).div(100, :half_up)
  [
    (-100, @coefficient - @rise * 2),
    (20, @coefficient),
    (knee, at_knee),
    (@softens_at, at_knee * 2),
  ]
}

fn Entry.composition(self) -> List<Ingredient> {
  [
    Ingredient { name: "Silica", percent: @silica },
    Ingredient { name: "Boria", percent: @boria },
    Ingredient { name: "Alumina", percent: @alumina },
    Ingredient { name: "Alkalis", percent: @alkalis },
    Ingredient { name: "Alkaline earths", percent: @alkaline_earths },
    Ingredient { name: "Heavy oxides", percent: @heavy_oxides },
  ]
}
