// Small heaps for tests, drawn in text.
import ./cell { Cell, Grain }
import ./lattice { Place }

// The place that's `x` characters along a sketch's line, and `up` lines above its last.
pub fn spot(x: Int, up: Int) -> Place { lattice.place_at((x + 2) / 2, lattice.floor_row - 1 - up) }

// The last line lies on the floor, and starts at the left wall. An `o` is packed gravel and an `s`
// is loose sand.
pub fn sketch(lines: [Str]) -> List<Cell> {
  var cells = cell.framed(_ => Cell.air)
  for index, line in lines {
    for x, letter in line.bytes {
      place = spot(x, lines.size - 1 - index)
      if letter == 'o' {
        cells[place] = :grain(Grain { id: place, soil: :gravel }, :packed)
      }

      if letter == 's' {
        cells[place] = :grain(Grain { id: place, soil: :sand }, :loose)
      }
    }
  }

  cells
}
