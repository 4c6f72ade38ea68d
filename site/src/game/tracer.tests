import ../rules/sketches { tunneled }

test "a grain's weight is traced all the way to the floor, even from a roof" {
  dug = Heap(tunneled(30, 8))
  flows = follow(dug, lattice.place_at(33, each(12, 35)))
  var arrived: F32 = 0
  for flow in flows {
    expect dug.cells[flow.to] is not :air
    if dug.cells[flow.to] is :floor { arrived += flow.part }
  }

  // The faintest paths are left out.
  expect 0.8 < arrived < 1.001
}

expect follow(Heap(tunneled(30, 8)), lattice.place_at(33, 38)).is_empty()
