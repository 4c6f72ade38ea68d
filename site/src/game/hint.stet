// The best prop for her warning.
import ../rules/lattice { Place }
import ../rules/props { Prop }
import ./excavation { Excavation }
import ./forecast { Trip }

// A prop that ends her warning and makes nothing slip, with what it would bear and let her do.
pub data Hint { prop: Prop, load: Int, trip: Trip }

pub fn is_offered(work: Excavation) -> Bool {
  work.doubt is not none and work.spare_props > 0 and work.can_go_on() and work.heap.is_at_rest()
}

// It's none if no one prop would end her warning.
pub fn best(work: Excavation) -> Hint? {
  grain = work.doubt?.grain else panic("a hint needs a warning")
  var leader: Hint? = none
  for prop in props.all_that_fit(work.heap.cells).sorted_by(it => precedence(it.base, grain)) {
    :bears(load, :trip(trip)) = forecast.of(work, :set(prop)) else continue

    // Nothing beats getting there, and those still to come would lose the tie.
    if trip.gets_there { return Hint { prop, load, trip } }
    if leader is none or (leader is some(ahead) and trip.grains > ahead.trip.grains) {
      leader = Hint { prop, load, trip }
    }
  }

  leader
}

// The nearest comes first, then the leftmost, then the highest. Distances are in thousandths of a
// grain, since a float's rounding would break the ties.
fn precedence(base: Place, grain: Place) -> (Int, Int, Int) {
  across = 500 * (lattice.halves_across(base) - lattice.halves_across(grain))
  down = 866 * (lattice.row_of(base) - lattice.row_of(grain))
  (across * across + down * down, across, down)
}
