import ./cell { Grain }
import ./lattice { place_at }

// Solid gravel, with a room whose lowest row is 40.
fn room(rows: Int) -> List<Cell> {
  cell.framed(place => {
    is_dug = lattice.column_of(place) is 30..=40 and 40 - rows < row_of(place) <= 40
    if is_dug { Cell.air } else { Cell.grain(Grain { id: place, soil: :gravel }, :packed) }
  })
}

test "a prop reaches from floor to roof of a room from 3 to 10 rows tall, wherever it's aimed" {
  rows = each(1..=12)
  cells = room(rows)
  expected = Prop { head: place_at(35, 41 - rows), base: place_at(35, 40) }
  for row in 41 - rows..=40 {
    expect fit(cells, place_at(35, row)) == if rows is 3..=10 { some(expected) } else { none }
  }
}

test "a prop won't go through a grain that's just over its base" {
  var cells = room(6)
  cells[place_at(35, 39)] = :grain(Grain { id: 0, soil: :sand }, :loose)
  expect fit(cells, place_at(35, 40)) is none
}

test "a prop won't go under another's head, even with a grain beside that" {
  var cells = room(6)
  cells[place_at(34, 35)] = :prop(place_at(34, 40))
  cells[place_at(35, 35)] = :grain(Grain { id: 0, soil: :gravel }, :packed)
  expect fit(cells, place_at(35, 40)) is none
}

test "a prop won't stand on nothing but another's head" {
  var cells = room(9)
  cells[place_at(35, 37)] = :prop(place_at(35, 40))
  expect fit(cells, place_at(35, 36)) is none
  cells[place_at(34, 37)] = :grain(Grain { id: 0, soil: :gravel }, :packed)
  expect fit(cells, place_at(35, 36)) == Prop { head: place_at(35, 32), base: place_at(35, 36) }
}
