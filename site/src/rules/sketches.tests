// Small heaps for tests, drawn in text.
import ./cell { Cell, Grain }
import ./heap { Heap }
import ./lattice { Place }

// The place that's `x` characters along a sketch's line, and `up` lines above its last.
pub fn spot(x: Int, up: Int) -> Place { lattice.place_at((x + 2) / 2, lattice.floor_row - 1 - up) }

// The last line lies on the floor, and starts at the left wall. An `o` is packed gravel and an `s`
// is loose sand.
pub fn sketch(lines: [Str]) -> List<Cell> {
  var cells = cell.framed(_ => Cell.air)
  for index, line in lines {
    for x, letter in line.bytes {
      place = spot(x, lines.size - 1 - index)
      if letter == 'o' {
        cells[place] = :grain(Grain { id: place, soil: :gravel }, :packed)
      }

      if letter == 's' {
        cells[place] = :grain(Grain { id: place, soil: :sand }, :loose)
      }
    }
  }

  cells
}

// Packed gravel from row 10 down, with a tunnel in rows 36 to 40.
pub fn tunneled(first_column: Int, length: Int) -> List<Cell> {
  cell.framed(place => {
    (column, row) = (lattice.column_of(place), lattice.row_of(place))
    is_dug = first_column <= column < first_column + length and 36 <= row <= 40
    if row < 10 or is_dug { return Cell.air }
    Cell.grain(Grain { id: place, soil: :gravel }, :packed)
  })
}

// Steps a heap until it's at rest, which has to be soon.
pub fn settle(edit heap: Heap) {
  for _ in 0..2000 {
    if heap.step().is_empty() { break }
  }

  expect heap.is_at_rest()
}

// Every grain in a heap or on its spoil.
pub fn ids(heap: Heap) -> List<Int> {
  var found: List<Int> = []
  for grain in heap.spoil { found.push(grain.id) }
  for content in heap.cells {
    if content is :grain(grain, _) { found.push(grain.id) }
  }

  found.sorted()
}
