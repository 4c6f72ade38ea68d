// Where the weight goes: each grain hands its own weight, and all that it's handed, to its
// supports.
import ./cell { Cell, Newtons }
import ./footing { Footing, footing_of }
import ./lattice { Place, row_of }
import ./props
import ./shares { Share, shares_of }

part proofs/loads

// `load` is all that a place bears, including its own weight. `to_first` and `to_second` are what
// it hands to each of its supports.
pub data Bearing { footing: Footing, load: Newtons, to_first: Newtons = 0, to_second: Newtons = 0 }

pub fn Bearing.on_floor(self) -> Newtons {
  if @footing is :floor { @load } else { 0 }
}

pub fn Bearing.on_walls(self) -> Newtons {
  if @footing is :wall { @load } else { 0 }
}

pub fn Bearing.falling(self) -> Newtons {
  if @footing is :unsupported { @load } else { 0 }
}

// The part of the load that hasn't been handed on.
spec fn kept(bearing: Bearing) -> Int {
  if bearing.footing is :supported(_) {
    bearing.load - bearing.to_first - bearing.to_second
  } else if bearing.footing is :vacant {
    0
  } else {
    bearing.load
  }
}

spec fn is_done(bearing: Bearing) -> Bool {
  bearing.footing is not :supported(_) or kept(bearing) == 0
}

// What all of these hand to one place.
spec fn burden(bearings: [Bearing], place: Place) -> Int { bearings.sum(it => handed(it, place)) }

spec fn handed(from: Bearing, to: Place) -> Int {
  :supported(support) = from.footing else return 0
  (if support.first == to { from.to_first } else { 0 })
    + (if support.second == to { from.to_second } else { 0 })
}

pub spec fn has_footings_of(bearings: [Bearing], cells: [Cell]) -> Bool {
  bearings.size == cells.size
    and every place, bearing in bearings { bearing.footing == footing_of(cells, place) }
}

// Each place bears its own weight and what it's handed, and hands all of that to its supports.
pub spec fn is_handed_down(bearings: [Bearing], cells: [Cell]) -> Bool {
  bearings.size == cells.size and every place, bearing in bearings {
    bearing.load == cells[place].weight() + burden(bearings, place) and is_done(bearing)
  }
}

// Nothing is ever pulled up: no share is negative, so nothing bears less than its own weight.
pub spec fn only_presses(bearings: [Bearing], cells: [Cell]) -> Bool {
  bearings.size == cells.size and every place, bearing in bearings {
    bearing.to_first >= 0 and bearing.to_second >= 0 and bearing.load >= cells[place].weight()
  }
}

// Every newton reaches the floor or a wall, unless it's riding on something that's falling.
pub spec fn is_balanced(bearings: [Bearing], cells: [Cell]) -> Bool {
  bearings.sum(Bearing.on_floor) + bearings.sum(Bearing.on_walls) + bearings.sum(Bearing.falling)
    == cells.sum(Cell.weight)
}

pub fn weigh(cells: [Cell]) -> List<Bearing> {
  proved require cell.is_framed(cells) and props.are_upright(cells)
  claim never panics
  claim terminates
  claim has_footings_of(result, cells)
  claim is_handed_down(result, cells)
  claim only_presses(result, cells)
  claim is_balanced(result, cells)

  footings = List.filled_by(cells.size, place => footing_of(cells, place))
  var bearings = List<Bearing>()
  for place, content in cells {
    invariant bearings.sum(kept) == cells[..place].sum(Cell.weight)

    invariant every other: Place { burden(bearings, other) == 0 }

    bearings.push(Bearing { footing: footings[place], load: content.weight() })
  }

  proof footings_lead_down(bearings, cells)
  spec unhanded = bearings
  hand_down(edit bearings, shares_of(footings))
  proof own_weights_are_kept(bearings, unhanded, cells)
  proof kept_is_accounted_for(bearings)
  bearings
}

// Works from the top down. A roof can hand its load to a place on its left, which has had its
// turn, and then the sweep steps back to that place.
fn hand_down(edit bearings: List<Bearing>, first_shares: [Share]) {
  proved require has_solid_supports(bearings) and has_no_circle(bearings)
  proved require every bearing in bearings {
    0 <= bearing.load <= heaviest_grain and bearing.to_first == 0 and bearing.to_second == 0
  }

  proved require first_shares.size == bearings.size

  claim every place, bearing in bearings { has_only_grown(bearing, old bearings[place]) }
  claim has_same_footings(bearings, old bearings)
  claim bearings.sum(kept) == old bearings.sum(kept)
  claim every bearing in bearings { is_done(bearing) }
  claim has_same_weights(bearings, old bearings)
  claim never panics
  claim terminates

  proof sum_bounds(bearings, kept, 0, heaviest_grain)
  var place = 0
  spec var farthest = 0
  while place < bearings.size {
    // Handing a load on never changes the total.
    invariant bearings.sum(kept) == old bearings.sum(kept)

    // Nothing behind the sweep has any left to hand.
    invariant 0 <= place <= bearings.size
      and every earlier in 0..place { is_done(bearings[earlier]) }

    // Loads only grow, and no turn adds more than the whole heap weighs, so none overflows.
    invariant every other, bearing in bearings {
      has_only_grown(bearing, old bearings[other])
        and is_within_shares(bearing, first_shares[other])
        and bearing.load <= heaviest_heap * (most_turns - turns_left(bearings, place, farthest))
    }

    // The sweep only steps back along one roof, and then comes forward over what it has done.
    invariant place <= farthest <= bearings.size and row_of(place) == row_of(farthest)
    invariant place == farthest or farthest < bearings.size
    invariant every ahead in place + 1..farthest + 1 {
      leans(old bearings[ahead], ahead - 1) and is_done(bearings[ahead])
    }

    decreases turns_left(bearings, place, farthest)

    before = bearings[place]
    if before.footing is :supported(support) and before.load != before.to_first + before.to_second {
      proof none_keeps_more_than_all(bearings, place)
      to_first = before.load * first_shares[place] / shares.whole
      to_second = before.load - to_first
      bearings[place] = Bearing { ..before, to_first, to_second }
      bearings[support.first].load += to_first - before.to_first
      bearings[support.second].load += to_second - before.to_second
      place = min(place + 1, min(support.first, support.second))
    } else {
      place += 1
    }

    spec farthest = max(farthest, place)
  }
}
