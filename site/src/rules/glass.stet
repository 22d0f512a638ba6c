// What's known about a glass, whether it's the catalog's or mine.
import ./curve { Curve }

// In grams per cubic centimeter.
pub type Density = Decimal(2)

// Young's modulus, in gigapascals.
pub type Stiffness = Int

// A glass may soften only far above the hottest step that a process can have.
pub const max_softening_point = 2000

pub type SofteningPoint = Int where 0 <= it <= max_softening_point

// One ingredient of a glass, and its share by weight.
pub data Ingredient { name: Text, percent: Int }

pub data Glass {
  key name: Text,
  family: Text,
  composition: List<Ingredient> = [],
  density: Density,
  stiffness: Stiffness,
  softens_at: SofteningPoint,
  curve: Curve,
}
