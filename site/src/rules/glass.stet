// What the catalog records about a glass.
import ./curve { Celsius, Curve }

// In grams per cubic centimeter.
pub type Density = Decimal(2)

// Young's modulus, in gigapascals.
pub type Stiffness = Int

// One ingredient of a glass, and its share by weight.
pub data Ingredient { name: Text, percent: Int }

pub data Glass {
  key name: Text,
  family: Text,
  composition: List<Ingredient> = [],
  density: Density,
  stiffness: Stiffness,
  softens_at: Celsius,
  curve: Curve,
}
