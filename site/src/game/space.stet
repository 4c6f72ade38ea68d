// Points in the world. They're measured in grains from its top left corner, with y running down.
import shading { Vec2, saturate, vec2 }
import ../rules/lattice { Place }

pub const row_height: F32 = 0.866
pub const width: F32 = F32(lattice.width)
pub const floor_y: F32 = F32(lattice.floor_row) * row_height - 0.4

pub fn center(place: Place) -> Vec2 {
  vec2(F32(lattice.halves_across(place)) / 2, F32(lattice.row_of(place)) * row_height)
}

// The nearest place that's inside the walls.
pub fn place_near(point: Vec2) -> Place {
  row = (point.y / row_height).round().to_int_clamped(0, lattice.floor_row - 1)
  shift = row % 2
  column = (point.x - F32(shift) / 2).round().to_int_clamped(1, lattice.width - 1 - shift)
  lattice.place_at(column, row)
}

pub fn distance(place: Place, point: Vec2) -> F32 { (center(place) - point).length() }

pub fn distance_to_line(at: Vec2, from: Vec2, to: Vec2) -> F32 {
  along = saturate((at - from).dot(to - from) / max((to - from).length_squared(), 0.000001))
  (at - from.mix(to, along)).length()
}

// The places inside the walls that are within `radius` of a line.
pub fn places_along(from: Vec2, to: Vec2, radius: F32) -> List<Place> {
  var found = List<Place>()
  for place in place_near(from.min(to) - radius)..=place_near(from.max(to) + radius) {
    if lattice.is_inside(place) and distance_to_line(center(place), from, to) <= radius {
      found.push(place)
    }
  }

  found
}
