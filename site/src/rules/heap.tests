import ./sketches { ids, settle, sketch, spot, tunneled }

test "a grain in the air falls a row at each step, and then the floor bears it" {
  var heap = Heap(sketch([". . s", " . . .", ". . ."]))
  expect (heap.falling_load(), heap.floor_load()) == (80, 0)
  expect heap.step().map(it => it.from) == [spot(4, 2)]
  expect heap.step().size == 1
  expect heap.is_at_rest()
  expect (heap.falling_load(), heap.floor_load()) == (0, 80)
}

test "of two grains over one gap, one takes it, and the other's slip goes nowhere" {
  var heap = Heap(sketch([" . o s s o", "o o o . o o"]))
  expect heap.step().map(it => (it.from, it.to))
    == [(spot(7, 1), spot(6, 0)), (spot(5, 1), spot(5, 1))]
}

test "a ledge holds at exactly its limit, and breaks at its root with one grain more" {
  at_limit = cell.Soil.gravel.grip / cell.Soil.gravel.weight
  expect Heap(sketch([" o".repeat(at_limit), "."])).is_at_rest()

  var heap = Heap(sketch([" o".repeat(at_limit + 1), "."]))
  expect heap.step().map(it => it.from) == [spot(1, 1)]
  settle(edit heap)
  expect heap.cells[spot(0, 0)..].count(it => it is :grain(_, :loose)) == at_limit + 1
}

test "the tip of a ledge is in as much peril as its root" {
  heap = Heap(sketch([" o".repeat(9), "."]))
  expect heap.strain(spot(17, 1)) < 0.03 and heap.strain(spot(1, 1)) == 0.2
  expect heap.peril(spot(17, 1)) == 0.2
}

test "a short tunnel stands" { expect Heap(tunneled(30, 6)).is_at_rest() }

test "a long tunnel's roof comes down, and the books balance afterward" {
  var heap = Heap(tunneled(30, 24))
  weight = heap.weight()
  settle(edit heap)
  expect heap.cells[lattice.place_at(42, 38)] is :grain(_, :loose)
  expect heap.floor_load() + heap.wall_load() == weight
  expect heap.wall_load() > 0
}

test "a dug grain goes to the spoil, and comes back loose when it's poured" {
  var heap = Heap(sketch(["o o"]))
  heap.dig([spot(2, 0), spot(4, 0)])
  expect (heap.weight(), heap.spoil.size) == (100, 1)
  expect not heap.pour(spot(0, 0))
  expect heap.pour(spot(8, 0))
  expect heap.cells[spot(8, 0)] == :grain(Grain { id: spot(2, 0), soil: :gravel }, :loose)
  expect not heap.pour(spot(10, 0))
}

fn propped_tunnel() -> Heap {
  var heap = Heap(tunneled(30, 24))
  for column in [37, 46] { expect heap.set_prop(lattice.place_at(column, 38)) }
  heap
}

test "props hold up a long tunnel, until they're taken away" {
  var heap = propped_tunnel()
  expect heap.is_at_rest()
  for prop in props.standing(heap.cells) {
    expect (lattice.row_of(prop.head), lattice.row_of(prop.base)) == (36, 40)
    expect heap.bearings[prop.head].load > 5000
  }

  for prop in props.standing(heap.cells) { heap.remove_prop(prop.head) }
  expect not heap.is_at_rest()
}

test "a prop falls when it's undermined" {
  var heap = propped_tunnel()
  prop = props.standing(heap.cells)[0]
  heap.dig([lattice.below(prop.base, :left), lattice.below(prop.base, :right)])
  expect heap.step()
    .has(Slip { from: prop.head, to: prop.head, content: :prop(prop.base), cause: :unsupported })
  expect not props.standing(heap.cells).has(prop)
}

test "a prop won't go in solid ground, under open sky, or through another" {
  var heap = propped_tunnel()
  expect not heap.set_prop(lattice.place_at(10, 38))
  expect not heap.set_prop(lattice.place_at(10, each(0, 9)))
  expect not heap.set_prop(lattice.place_at(37, 38))
}

// A generated number picks a place in the tunnel's part of the heap.
type Spot = Int where 30 * lattice.width <= it < 45 * lattice.width
type Meddling = dig(Spot) | pour(Spot) | prop(Spot) | wait

test "whatever is done to a heap, it comes to rest with every grain and no negative load" (
  steps: [Meddling; 6],
) {
  var heap = propped_tunnel()
  at_first = ids(heap)
  for step in steps {
    match step {
      :dig(place) => heap.dig(lattice.neighbors(place))
      :pour(place) => heap.pour(place)
      :prop(place) => _ = heap.set_prop(place)
      :wait => _ = heap.step()
    }
  }

  settle(edit heap)
  expect ids(heap) == at_first
  expect heap.bearings.all(it => it.to_first >= 0 and it.to_second >= 0)
}
