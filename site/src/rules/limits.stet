// The limits that a researcher sets on density and stiffness. They make a box on her plot.
import json { Json }
import ./glass { Density, Glass, Stiffness }

// These are the ends of the plot's axes.
pub const lowest_density: Density = 2.0
pub const highest_density: Density = 4.2
pub const lowest_stiffness = 40
pub const highest_stiffness = 110

// The box is never inside out, and never off the plot. A glass on its edge is inside it.
pub data Limits {
  min_density: Density = lowest_density,
  max_density: Density = highest_density,
  min_stiffness: Stiffness = lowest_stiffness,
  max_stiffness: Stiffness = highest_stiffness,
}
  where lowest_density <= min_density <= max_density <= highest_density
    and lowest_stiffness <= min_stiffness <= max_stiffness <= highest_stiffness

pub Limits is Json

pub table Edge  | label: Str          | complaint: Str {
  min_density   | "Minimum density"   | "Too light"
  max_density   | "Maximum density"   | "Too dense"
  min_stiffness | "Minimum stiffness" | "Too flexible"
  max_stiffness | "Maximum stiffness" | "Too stiff"
}

pub fn Limits.is_beyond(self, edge: Edge, glass: Glass) -> Bool {
  match edge {
    :min_density => glass.density < @min_density
    :max_density => glass.density > @max_density
    :min_stiffness => glass.stiffness < @min_stiffness
    :max_stiffness => glass.stiffness > @max_stiffness
  }
}

pub fn Limits.admits(self, glass: Glass) -> Bool {
  // So a glass that's shut out can always be told which edge did it.
  claim result == every edge: Edge { not @is_beyond(edge, glass) }

  @min_density <= glass.density <= @max_density
    and @min_stiffness <= glass.stiffness <= @max_stiffness
}

// An edge's position is a whole number of notches: hundredths of a gram per cubic centimeter, or
// gigapascals.
pub fn Limits.notch(self, edge: Edge) -> Int {
  match edge {
    :min_density => @min_density.units
    :max_density => @max_density.units
    :min_stiffness => @min_stiffness
    :max_stiffness => @max_stiffness
  }
}

// The nearest notch that's on the edge's axis.
spec fn on_plot(edge: Edge, notch: Int) -> Int {
  match edge {
    :min_density | :max_density => notch.clamp(lowest_density.units, highest_density.units)
    :min_stiffness | :max_stiffness => notch.clamp(lowest_stiffness, highest_stiffness)
  }
}

// Sets both limits on density, from two notches in either order, and stops at the plot's ends.
pub fn Limits.with_densities(self, a: Int, b: Int) -> Limits {
  claim result.min_stiffness == @min_stiffness and result.max_stiffness == @max_stiffness
  claim result.min_density.units == min(on_plot(:min_density, a), on_plot(:min_density, b))
  claim result.max_density.units == max(on_plot(:max_density, a), on_plot(:max_density, b))

  (lowest, highest) = (lowest_density.units, highest_density.units)
  Limits {
    ..self,
    min_density: Density.units(min(a, b).clamp(lowest, highest)),
    max_density: Density.units(max(a, b).clamp(lowest, highest)),
  }
}

pub fn Limits.with_stiffnesses(self, a: Int, b: Int) -> Limits {
  claim result.min_density == @min_density and result.max_density == @max_density
  claim result.min_stiffness == min(on_plot(:min_stiffness, a), on_plot(:min_stiffness, b))
  claim result.max_stiffness == max(on_plot(:max_stiffness, a), on_plot(:max_stiffness, b))

  Limits {
    ..self,
    min_stiffness: min(a, b).clamp(lowest_stiffness, highest_stiffness),
    max_stiffness: max(a, b).clamp(lowest_stiffness, highest_stiffness),
  }
}

// An edge that's dragged past the opposite one trades places with it.
pub fn Limits.dragged(self, edge: Edge, notch: Int) -> Limits {
  claim result == match edge {
    :min_density => @with_densities(notch, @max_density.units)
    :max_density => @with_densities(@min_density.units, notch)
    :min_stiffness => @with_stiffnesses(notch, @max_stiffness)
    :max_stiffness => @with_stiffnesses(@min_stiffness, notch)
  }

  match edge {
    :min_density | :max_density => @with_densities(notch, @notch(edge.opposite()))
    :min_stiffness | :max_stiffness => @with_stiffnesses(notch, @notch(edge.opposite()))
  }
}

// The notches that an edge can reach without passing the opposite one.
pub fn Limits.room_for(self, edge: Edge) -> (Int, Int) {
  (end, opposite) = (Limits {}.notch(edge), @notch(edge.opposite()))
  (min(end, opposite), max(end, opposite))
}

// An edge that's moved by the keys stops at the opposite one.
pub fn Limits.moved(self, edge: Edge, notch: Int) -> Limits {
  claim every other: Edge { other == edge or result.notch(other) == @notch(other) }
  claim match edge {
    :min_density => result.min_density.units == min(on_plot(edge, notch), @max_density.units)
    :max_density => result.max_density.units == max(on_plot(edge, notch), @min_density.units)
    :min_stiffness => result.min_stiffness == min(on_plot(edge, notch), @max_stiffness)
    :max_stiffness => result.max_stiffness == max(on_plot(edge, notch), @min_stiffness)
  }

  (low, high) = @room_for(edge)
  @dragged(edge, notch.clamp(low, high))
}

table Edge.opposite(self) -> Edge {
  :min_density   => :max_density
  :max_density   => :min_density
  :min_stiffness => :max_stiffness
  :max_stiffness => :min_stiffness
}

pub fn Edge.is_density(self) -> Bool { self is :min_density | :max_density }
