// The places where a grain can be. They lie in staggered rows, like stacked oranges, so each has
// two neighbors above it, two beside it and two below.
//
// Places are numbered from the top left. Rows are alternately `width + 1` and `width` places long,
// which puts each neighbor at the same offset wherever you are.

pub const width = 90
pub const rows = 50
pub const floor_row = rows - 1

const row_pair = 2 * width + 1
pub const place_count = rows / 2 * row_pair

pub type Place = Int
pub type Side = left | right

pub fn Side.opposite(self) -> Side {
  if self == :left { :right } else { :left }
}

pub fn beside(place: Place, side: Side) -> Place {
  if side == :left { place - 1 } else { place + 1 }
}

pub fn below(place: Place, side: Side) -> Place {
  if side == :left { place + width } else { place + width + 1 }
}

pub fn above(place: Place, side: Side) -> Place {
  if side == :left { place - width - 1 } else { place - width }
}

pub fn neighbors(place: Place) -> [Place; 6] {
  [
    beside(place, :left),
    beside(place, :right),
    below(place, :left),
    below(place, :right),
    above(place, :left),
    above(place, :right),
  ]
}

pub fn row_of(place: Place) -> Int { (2 * place).floor_div(row_pair) }

// How far a place is from the left edge, in halves of a grain.
pub fn halves_across(place: Place) -> Int { (2 * place).floor_mod(row_pair) }

// A column zigzags, since every other row is shifted by half a grain.
pub fn column_of(place: Place) -> Int { halves_across(place) / 2 }

pub fn place_at(column: Int, row: Int) -> Place { (row * row_pair + 1).floor_div(2) + column }

// The place that's `count` rows higher in the same column, or lower if that's negative.
pub fn raised(place: Place, count: Int) -> Place {
  claim if is_inside(place) and -rows <= count <= rows {
    row_of(result) == row_of(place) - count and column_of(result) == column_of(place)
  }

  claim if count == 0 { result == place }
  claim if is_inside(place) and count == -1 {
    result == below(place, :left) or result == below(place, :right)
  }

  place_at(column_of(place), row_of(place) - count)
}

// Whether a place is between the walls, above the floor and below the top.
pub fn is_inside(place: Place) -> Bool {
  0 <= row_of(place) < floor_row and 2 <= halves_across(place) <= 2 * width - 2
}
