// The best prop for her warning.
import ../rules/lattice { Place }
import ../rules/props { Prop }
import ./excavation { Excavation }
import ./forecast { Trip }

// A prop that ends her warning and makes nothing slip, with what it would bear and let her do.
pub data Hint { prop: Prop, load: Int, trip: Trip }

pub fn is_offered(work: Excavation) -> Bool {
  work.warning is not none and work.spare_props > 0 and work.can_go_on() and work.heap.is_at_rest()
}

// It's none if no one prop would end her warning.
pub fn best(work: Excavation) -> Hint? {
  spec fitting = props.all_that_fit(work.heap.cells)

  // The hinted prop fits, and the hint is its own forecast.
  claim if result is some(hint) {
    fitting.has(hint.prop)
      and forecast.of(work, :set(hint.prop)) == :bears(hint.load, :trip(hint.trip))
  }

  // No prop does better, or wins a tie with it.
  claim every rival in fitting { holds_off(result, work, rival) }

  grain = work.warning?.grain else panic("a hint needs a warning")
  in_order = props.all_that_fit(work.heap.cells).sorted_by(it => precedence(it.base, grain))
  prove every rival in fitting { in_order.has(rival) }
  var leader: Hint? = none
  for next, prop in in_order {
    invariant every earlier in 0..next { holds_off(leader, work, in_order[earlier]) }
    invariant if leader is some(ahead) {
      not ahead.trip.gets_there and every later in next..in_order.size {
        precedence(ahead.prop.base, grain) <= precedence(in_order[later].base, grain)
      }
    }

    :bears(load, :trip(trip)) = forecast.of(work, :set(prop)) else continue

    // Nothing beats getting there, and those still to come would lose the tie.
    if trip.gets_there {
      prove every k in 0..in_order.size { holds_off(Hint { prop, load, trip }, work, in_order[k]) }
      return Hint { prop, load, trip }
    }

    if leader is none or (leader is some(ahead) and trip.grains > ahead.trip.grains) {
      leader = Hint { prop, load, trip }
    }
  }

  leader
}

// If the rival ends her warning with nothing slipping, there's a hint. It does better than the
// rival, or else as well and comes first.
spec fn holds_off(hinted: Hint?, work: Excavation, rival: Prop) -> Bool {
  :bears(_, :trip(trip)) = forecast.of(work, :set(rival)) else return true
  (some(hint), some(warning)) = (hinted, work.warning) else return false
  is_better(hint.trip, trip)
    or (not is_better(trip, hint.trip)
      and precedence(hint.prop.base, warning.grain) <= precedence(rival.base, warning.grain))
}

spec fn is_better(trip: Trip, other: Trip) -> Bool {
  not other.gets_there and (trip.gets_there or trip.grains > other.grains)
}

// The nearest comes first, then the leftmost, then the highest. Distances are in thousandths of a
// grain, since a float's rounding would break the ties.
fn precedence(base: Place, grain: Place) -> (Int, Int, Int) {
  across = 500 * (lattice.halves_across(base) - lattice.halves_across(grain))
  down = 866 * (lattice.row_of(base) - lattice.row_of(grain))
  (across * across + down * down, across, down)
}
