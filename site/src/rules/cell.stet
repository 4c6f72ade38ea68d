// What a place can hold.
import ./lattice { Place }

// Weights and loads are whole numbers, so that they can add up exactly.
pub type Newtons = Int

// `grip` is the most that a packed grain can bear with nothing beneath it.
pub table Soil | weight: Newtons | grip: Newtons {
  sand         | 80              | 1500
  gravel       | 100             | 4500
  clay         | 90              | 7500
  ironstone    | 140             | 20_000
}

pub data Grain { id: Size, soil: Soil }

// A packed grain clings to its neighbors. It's shaken, and weaker, once one beneath it has broken
// away. A grain that has slipped is loose for good.
pub type Bond = packed | shaken | loose

// A prop fills only the place of its head. Its post stands behind the grains, down to `base`.
pub type Cell = air | floor | wall | grain(grain: Grain, bond: Bond) | prop(base: Place)

pub fn Cell.weight(self) -> Newtons {
  claim if self is :grain(_, _) { result > 0 } else { result == 0 }

  if self is :grain(grain, _) { grain.soil.weight } else { 0 }
}

// The floor and the walls are whole, and are nowhere else.
pub spec fn is_framed(cells: [Cell]) -> Bool {
  cells.size == lattice.place_count and every place, content in cells {
    (content is :floor) == (lattice.row_of(place) == lattice.floor_row)
      and (content is :floor | :wall) == not lattice.is_inside(place)
  }
}

// A floor and two walls, with whatever `fill` puts in each place between them.
pub fn framed(fill: fn(Place) -> Cell) -> List<Cell> {
  List.filled_by(lattice.place_count, place => {
    if lattice.is_inside(place) { return fill(place) }
    if lattice.row_of(place) == lattice.floor_row { Cell.floor } else { Cell.wall }
  })
}
