import ../rules/sketches { tunneled }

test "she can go from end to end of a tunnel along its floor, but can't get out of it" {
  cells = tunneled(30, 8)
  found = Ground { cells, bank_height: 30 }.routes_from(lattice.place_at(30, 40))
  expect found.steps_to(lattice.place_at(37, 40))
    == List.filled_by(7, k => lattice.place_at(37 - k, 40))
  expect found.arrivals.all((place, _) => lattice.row_of(place) is 39..=40)
}

test "she can come down beside either wall" {
  cells = tunneled(30, 8)
  found = Ground { cells, bank_height: 0 }.routes_from(lattice.place_at(each(1, 89), 2))
  expect found.arrivals.has(lattice.place_at(45, 9))
}

test "she can climb a shaft, but not the open air" {
  var cells = tunneled(30, 8)
  for row in 10..36 {
    for column in 34..37 { cells[lattice.place_at(column, row)] = :air }
  }

  found = Ground { cells, bank_height: 46 }.routes_from(lattice.place_at(30, 40))
  expect found.arrivals.has(lattice.place_at(10, 9))
  expect not found.arrivals.has(lattice.place_at(10, 6))
}
