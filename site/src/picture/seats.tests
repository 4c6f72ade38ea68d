import ../rules/lattice

// A slow model of which place is drawn nearest to a point.
pub fn nearest_of_all(point: Vec2) -> Place {
  List
      .filled_by(lattice.place_count, it => it)
      .filter(lattice.is_inside)
      .min_by(it => (seat(it) - point).length())
    else panic("there are no places")
}

test "no seat is bent further than the search for the nearest allows" {
  for place, at in all() { expect space.distance(place, at) < most_bend }
}

test "a place is the nearest to its own seat" {
  for place, at in all() {
    if lattice.is_inside(place) { expect nearest(at) == place }
  }
}

test "any point at all has a nearest place inside the walls" (x: F32, y: F32) {
  expect lattice.is_inside(nearest(vec2(x, y)))
}
