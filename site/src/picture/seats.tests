import ../rules/lattice

// A slow model of which place is drawn nearest to a point.
pub fn nearest_of_all(point: Vec2) -> Place {
  List
    .filled_by(lattice.place_count, it => it)
    .filter(lattice.is_inside)
    .min_by(it => (seat(it) - point).length()) else panic("there are no places")
}
