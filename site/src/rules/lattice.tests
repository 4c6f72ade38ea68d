test "a place is found again from its column and row" {
  for place in 0..place_count { expect place_at(column_of(place), row_of(place)) == place }
}

test "every place inside has six neighbors that touch it" {
  for place in 0..place_count {
    if not is_inside(place) { continue }
    offsets = neighbors(place)
      .map(other => (halves_across(other) - halves_across(place), row_of(other) - row_of(place)))
    expect offsets == [(-2, 0), (2, 0), (-1, 1), (1, 1), (-1, -1), (1, -1)]
  }
}
