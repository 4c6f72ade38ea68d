import ./sketches { settle, sketch, spot, tunneled }

test "a grain in the air falls a row at each step, and then the floor bears it" {
  var heap = Heap(sketch([". . s", " . . .", ". . ."]))
  expect (heap.falling_load(), heap.floor_load()) == (80, 0)
  expect heap.step().map(it => it.from) == [spot(4, 2)]
  expect heap.step().size == 1
  expect heap.is_at_rest()
  expect (heap.falling_load(), heap.floor_load()) == (0, 80)
}

test "a ledge holds at exactly its limit, and breaks at its root with one grain more" {
  at_limit = cell.Soil.gravel.grip / cell.Soil.gravel.weight
  expect Heap(sketch([" o".repeat(at_limit), "."])).is_at_rest()

  var heap = Heap(sketch([" o".repeat(at_limit + 1), "."]))
  expect heap.step().map(it => it.from) == [spot(1, 1)]
  settle(edit heap)
  expect heap.cells[spot(0, 0)..].count(it => it is :grain(_, :loose)) == at_limit + 1
}

test "a short tunnel stands" { expect Heap(tunneled(30, 6)).is_at_rest() }

test "a long tunnel's roof comes down, and the books balance afterward" {
  var heap = Heap(tunneled(30, 24))
  weight = heap.weight()
  settle(edit heap)
  expect heap.cells[lattice.place_at(42, 38)] is :grain(_, :loose)
  expect heap.floor_load() + heap.wall_load() == weight
  expect heap.wall_load() > 0
}
