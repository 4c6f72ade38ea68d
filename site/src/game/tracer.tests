import ../rules/sketches { sketch, spot, tunneled }

test "a grain's weight is traced all the way to the floor, even from a roof" {
  dug = Heap(tunneled(30, 8))
  flows = follow(dug, lattice.place_at(33, each(12, 35)))
  var arrived: F32 = 0
  for flow in flows {
    expect dug.cells[flow.to] is not :air
    if dug.cells[flow.to] is :floor { arrived += flow.part }
  }

  // The faintest paths are left out.
  expect 0.8 < arrived < 1.001
}

test "the dye divides as the load does" {
  pile = Heap(sketch([" . o", ". o o"]))
  flows = follow(pile, spot(3, 1)).filter(it => it.from == spot(3, 1))
  expect flows.map(it => it.to) == [spot(2, 0), spot(4, 0)] and flows[0].part != flows[1].part

  // Each of the three weighs 100 N.
  for flow in flows {
    expect (flow.part * 100).round() == F32(pile.bearings[flow.to].load - 100)
  }
}

expect follow(Heap(tunneled(30, 8)), lattice.place_at(33, 38)).is_empty()
