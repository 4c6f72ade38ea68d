test "a place is the nearest to its own center" {
  for place in 0..lattice.place_count {
    if lattice.is_inside(place) { expect place_near(center(place)) == place }
  }
}

test "any point at all has a nearest place inside the walls" (x: F32, y: F32) {
  expect lattice.is_inside(place_near(vec2(x, y)))
}
