// Points in the world. They're measured in grains from its top left corner, with y running down.
import shading { Vec2, vec2 }
import ../rules/lattice { Place }

pub const row_height: F32 = 0.866
pub const width: F32 = F32(lattice.width)
pub const floor_y: F32 = F32(lattice.floor_row) * row_height - 0.4

pub fn center(place: Place) -> Vec2 {
  vec2(F32(lattice.halves_across(place)) / 2, F32(lattice.row_of(place)) * row_height)
}

// The nearest place that's inside the walls.
pub fn place_near(point: Vec2) -> Place {
  row = (point.y / row_height).round().to_int_clamped(0, lattice.floor_row - 1)
  shift = row % 2
  column = (point.x - F32(shift) / 2).round().to_int_clamped(1, lattice.width - 1 - shift)
  lattice.place_at(column, row)
}

pub fn distance(place: Place, point: Vec2) -> F32 { (center(place) - point).length() }
