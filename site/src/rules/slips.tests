import ./cell { Grain }
import ./sketches { sketch, spot }

fn limit_at(cells: [Cell], place: Place) -> Newtons? {
  limit_of(cells, place, loads.weigh(cells)[place])
}

test "a grain's limit grows with its support, and one that's hemmed in or loose has none" {
  cells = sketch([" s . o o", "o o o . ."])
  expect limit_at(cells, spot(7, 1)) == 4500
  expect limit_at(cells, spot(5, 1)) == 40_500
  expect limit_at(cells, spot(4, 0)) == 63_000
  expect limit_at(cells, spot(2, 0)) is none
  expect limit_at(cells, spot(1, 1)) is none
}

test "a shaken grain has a quarter of its strength" {
  var cells = sketch([])
  cells[spot(1, 1)] = :grain(Grain { id: 0, soil: :clay }, :shaken)
  expect limit_at(cells, spot(1, 1)) == 1875
}

test "a prop holds at its limit, and is crushed by one newton more" {
  var cells = sketch([])
  head = spot(4, 2)
  cells[head] = :prop(spot(4, 0))
  unloaded = loads.weigh(cells)[head]
  expect not is_slipping(cells, head, Bearing { ..unloaded, load: 75_000 })
  expect is_slipping(cells, head, Bearing { ..unloaded, load: 75_001 })
}

test "a packed grain that can't go down is squeezed out sideways" {
  expect way_out(sketch(["o o ."]), spot(2, 0), :left) == spot(4, 0)
  expect way_out(sketch(["o s ."]), spot(2, 0), :left) is none
}

test "with a gap on each side, it goes to the one that it favors" {
  expect way_out(sketch([". o ."]), spot(2, 0), :left) == spot(0, 0)
  expect way_out(sketch([". o ."]), spot(2, 0), :right) == spot(4, 0)
}
