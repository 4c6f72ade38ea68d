// When something slips, and where to.
import ./cell { Cell, Newtons }
import ./footing { Stance }
import ./lattice { Place, Side, beside }
import ./loads { Bearing }

pub const prop_limit = 75_000

// How many times its soil's grip a packed grain can bear.
table strength(stance: Stance) -> Int {
  :wedged  => 1
  :perched => 9
  :cradled => 14
}

// A shaken grain's limit is divided by this.
const weakening = 4

// The most that a supported grain or prop can bear. A grain that's hemmed in has no limit, since it
// has nowhere to go. Nor has a loose one, which rolls as soon as it can, whatever its load.
pub fn limit_of(cells: [Cell], place: Place, bearing: Bearing) -> Newtons? {
  :supported(support) = bearing.footing else return none
  match cells[place] {
    :prop(_) => prop_limit
    :grain(grain, bond) if bond != :loose => {
      if support.stance == :cradled and way_aside(cells, place, :left) is none { return none }
      full = grain.soil.grip * strength(support.stance)
      if bond == :shaken { full / weakening } else { full }
    }
    else => none
  }
}

pub fn is_slipping(cells: [Cell], place: Place, bearing: Bearing) -> Bool {
  bearing.footing is :unsupported
    or (limit_of(cells, place, bearing) is some(limit) and bearing.load > limit)
}

// Where a slipping grain goes. One that breaks away and can't go down is squeezed out sideways.
pub fn way_out(cells: [Cell], place: Place, favored: Side) -> Place? {
  claim if result is some(gap) { cells[gap] is :air }

  if footing.way_down(cells, place, favored) is some(gap) { return gap }
  if cells[place] is :grain(_, :loose) { none } else { way_aside(cells, place, favored) }
}

fn way_aside(cells: [Cell], place: Place, favored: Side) -> Place? {
  (first, second) = (beside(place, favored), beside(place, favored.opposite()))
  if cells[first] is :air { first } else if cells[second] is :air { second } else { none }
}
