// When something slips, and where to.
import ./cell { Cell, Newtons }
import ./footing { Stance }
import ./lattice { Place, Side, below, beside }
import ./loads { Bearing }
import ./props

pub const prop_limit = 75_000

// How many times its soil's grip a packed grain can bear.
table strength(stance: Stance) -> Int {
  :wedged  => 1
  :perched => 9
  :cradled => 14
}

// A shaken grain's limit is divided by this.
const weakening = 4

// The limits as README.md gives them. This shares no number with the code, and looks at the cells
// for itself, so that a slip in a table or a stance can't change both.
pub spec fn rated_limit(cells: [Cell], place: Place) -> Int? {
  require 0 <= place < cells.size

  if footing.lacks_support(cells, place) { return none }
  if cells[place] is :prop(_) { return 75_000 }
  :grain(grain, bond) = cells[place] else return none
  if bond == :loose { return none }
  (in_roof, on_one, on_two) = match grain.soil {
    :sand => (1500, 13_500, 21_000)
    :gravel => (4500, 40_500, 63_000)
    :clay => (7500, 67_500, 105_000)
    :ironstone => (20_000, 180_000, 280_000)
  }

  full = match (is_gap(cells, below(place, :left)), is_gap(cells, below(place, :right))) {
    (true, true) => in_roof
    (true, false) | (false, true) => on_one
    (false, false) if any side: Side { is_gap(cells, beside(place, side)) } => on_two
    else => return none
  }

  if bond == :shaken { full / 4 } else { full }
}

spec fn is_bearing_of(cells: [Cell], place: Place, bearing: Bearing) -> Bool {
  cell.is_framed(cells)
    and props.are_upright(cells)
    and 0 <= place < cells.size
    and bearing.footing == footing.footing_of(cells, place)
}

spec fn is_gap(cells: [Cell], place: Place) -> Bool { cells.get(place) is some(:air) }

// The most that a supported grain or prop can bear. A grain that's hemmed in has no limit, since it
// has nowhere to go. Nor has a loose one, which rolls as soon as it can, whatever its load.
pub fn limit_of(cells: [Cell], place: Place, bearing: Bearing) -> Newtons? {
  proved require is_bearing_of(cells, place, bearing)
  claim result == rated_limit(cells, place)

  // Nothing breaks under its own weight, and no grain breaks that has nowhere to go.
  claim if result is some(limit) { limit > cells[place].weight() }
  claim if result is not none and cells[place] is :grain(_, _) {
    any side: Side {
      is_gap(cells, below(place, side)) or is_gap(cells, beside(place, side))
    }
  }

  :supported(support) = bearing.footing else return none
  match cells[place] {
    :prop(_) => prop_limit
    :grain(grain, bond) if bond != :loose => {
      if support.stance == :cradled and way_aside(cells, place, :left) is none { return none }
      full = grain.soil.grip * strength(support.stance)
      if bond == :shaken { full / weakening } else { full }
    }
    else => none
  }
}

pub fn is_slipping(cells: [Cell], place: Place, bearing: Bearing) -> Bool {
  proved require is_bearing_of(cells, place, bearing)

  bearing.footing is :unsupported
    or (limit_of(cells, place, bearing) is some(limit) and bearing.load > limit)
}

// Where a slipping grain goes. One that breaks away and can't go down is squeezed out sideways.
pub fn way_out(cells: [Cell], place: Place, favored: Side) -> Place? {
  claim if result is some(gap) { cells[gap] is :air }

  if footing.way_down(cells, place, favored) is some(gap) { return gap }
  if cells[place] is :grain(_, :loose) { none } else { way_aside(cells, place, favored) }
}

fn way_aside(cells: [Cell], place: Place, favored: Side) -> Place? {
  (first, second) = (beside(place, favored), beside(place, favored.opposite()))
  if cells[first] is :air { first } else if cells[second] is :air { second } else { none }
}
