// The limits that a researcher sets on density and stiffness. They make a box on her plot.
import json { Json }
import ./glass { Density, Glass, Stiffness }

// These are the ends of the plot's axes.
pub const lowest_density: Density = 2.0
pub const highest_density: Density = 4.2
pub const lowest_stiffness = 40
pub const highest_stiffness = 110

// The box is never inside out, and never off the plot. A glass on its edge is inside it.
pub data Limits {
  min_density: Density = lowest_density,
  max_density: Density = highest_density,
  min_stiffness: Stiffness = lowest_stiffness,
  max_stiffness: Stiffness = highest_stiffness,
}
  where lowest_density <= min_density <= max_density <= highest_density
    and lowest_stiffness <= min_stiffness <= max_stiffness <= highest_stiffness

pub Limits is Json

pub table Edge  | label: Str          | complaint: Str {
  min_density   | "Minimum density"   | "Too light"
  max_density   | "Maximum density"   | "Too dense"
  min_stiffness | "Minimum stiffness" | "Too flexible"
  max_stiffness | "Maximum stiffness" | "Too stiff"
}

pub fn Limits.is_beyond(self, edge: Edge, glass: Glass) -> Bool {
  match edge {
    :min_density => glass.density < @min_density
    :max_density => glass.density > @max_density
    :min_stiffness => glass.stiffness < @min_stiffness
    :max_stiffness => glass.stiffness > @max_stiffness
  }
}

pub fn Limits.admits(self, glass: Glass) -> Bool {
  // So a glass that's shut out can always be told which edge did it.
  claim result == every edge: Edge { not @is_beyond(edge, glass) }

  @min_density <= glass.density <= @max_density
    and @min_stiffness <= glass.stiffness <= @max_stiffness
}
