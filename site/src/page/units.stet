// How loads are written, in newtons or in kilonewtons.
import ../rules/cell { Newtons }
import ../rules/heap { Heap }

pub type Unit = newtons | kilonewtons

type Kilonewtons = Decimal(1)

// A tenth of a kilonewton.
const tenth: Newtons = 100

pub fn Unit.write(self, load: Newtons) -> Text {
  match self {
    :newtons => "{load.with_commas()} N"
    :kilonewtons => "{Kilonewtons.units(rounded(load) / tenth)} kN"
  }
}

// To the nearest tenth of a kilonewton, with halves going up.
fn rounded(load: Newtons) -> Newtons {
  claim result % 100 == 0 and -50 < result - load <= 50

  (load + tenth / 2).floor_div(tenth) * tenth
}

// Where the heap's weight is going.
pub data Books { floor: Newtons, walls: Newtons, falling: Newtons, weight: Newtons }

// The books as the ledger gives them. Each figure can be written in this unit with no more
// rounding.
pub fn Unit.books(self, heap: Heap) -> Books {
  claim result.floor + result.walls + result.falling == result.weight
  claim @can_show(heap.floor_load(), result.floor) and @can_show(heap.wall_load(), result.walls)
  claim @can_show(heap.falling_load(), result.falling) and @can_show(heap.weight(), result.weight)

  exact = Books {
    floor: heap.floor_load(),
    walls: heap.wall_load(),
    falling: heap.falling_load(),
    weight: heap.weight(),
  }

  if self == :newtons { exact } else { round_together(exact) }
}

// In newtons a figure is exact. In kilonewtons it's in whole tenths, and is less than one out.
spec fn Unit.can_show(self, load: Int, figure: Int) -> Bool {
  if self == :newtons { figure == load } else { figure % 100 == 0 and -100 < figure - load < 100 }
}

// Figures that are rounded one by one can miss their total by a tenth. The floor's or the walls'
// then makes up for it, whichever that leaves nearer the truth.
fn round_together(exact: Books) -> Books {
  spec floor = rounded(exact.floor)
  spec walls = rounded(exact.walls)
  claim result.falling == rounded(exact.falling) and result.weight == rounded(exact.weight)

  // Nothing is moved unless the sum needs it, and then only one figure is.
  claim if floor + walls + result.falling == result.weight {
    result.floor == floor and result.walls == walls
  } else {
    result.floor == floor or result.walls == walls
  }

  var shown = Books {
    floor: rounded(exact.floor),
    walls: rounded(exact.walls),
    falling: rounded(exact.falling),
    weight: rounded(exact.weight),
  }

  missing = shown.weight - shown.floor - shown.walls - shown.falling
  if (shown.floor + missing - exact.floor).abs() <= (shown.walls + missing - exact.walls).abs() {
    shown.floor += missing
  } else {
    shown.walls += missing
  }

  shown
}
