// Where the weight goes: each grain hands its own weight, and all that it's handed, to its
// supports.
import ./cell { Cell, Newtons }
import ./footing { Footing, footing_of }
import ./lattice { Place }
import ./props
import ./shares { Share, shares_of }

// `load` is all that a place bears, including its own weight. `to_first` and `to_second` are what
// it hands to each of its supports.
pub data Bearing { footing: Footing, load: Newtons, to_first: Newtons = 0, to_second: Newtons = 0 }

pub fn Bearing.on_floor(self) -> Newtons {
  if @footing is :floor { @load } else { 0 }
}

pub fn Bearing.on_walls(self) -> Newtons {
  if @footing is :wall { @load } else { 0 }
}

pub fn Bearing.falling(self) -> Newtons {
  if @footing is :unsupported { @load } else { 0 }
}

// The part of the load that hasn't been handed on.
spec fn kept(bearing: Bearing) -> Int {
  if bearing.footing is :supported(_) {
    bearing.load - bearing.to_first - bearing.to_second
  } else if bearing.footing is :vacant {
    0
  } else {
    bearing.load
  }
}

spec fn is_done(bearing: Bearing) -> Bool {
  bearing.footing is not :supported(_) or kept(bearing) == 0
}

// What all of these hand to one place.
spec fn burden(bearings: [Bearing], place: Place) -> Int { bearings.sum(it => handed(it, place)) }

spec fn handed(from: Bearing, to: Place) -> Int {
  :supported(support) = from.footing else return 0
  (if support.first == to { from.to_first } else { 0 })
    + (if support.second == to { from.to_second } else { 0 })
}

pub spec fn has_footings_of(bearings: [Bearing], cells: [Cell]) -> Bool {
  bearings.size == cells.size
    and every place, bearing in bearings { bearing.footing == footing_of(cells, place) }
}

// Each place bears its own weight and what it's handed, and hands all of that to its supports.
pub spec fn is_handed_down(bearings: [Bearing], cells: [Cell]) -> Bool {
  bearings.size == cells.size and every place, bearing in bearings {
    bearing.load == cells[place].weight() + burden(bearings, place) and is_done(bearing)
  }
}

// Nothing is ever pulled up: no share is negative, so nothing bears less than its own weight.
pub spec fn only_presses(bearings: [Bearing], cells: [Cell]) -> Bool {
  bearings.size == cells.size and every place, bearing in bearings {
    bearing.to_first >= 0 and bearing.to_second >= 0 and bearing.load >= cells[place].weight()
  }
}

// Every newton reaches the floor or a wall, unless it's riding on something that's falling.
pub spec fn is_balanced(bearings: [Bearing], cells: [Cell]) -> Bool {
  bearings.sum(Bearing.on_floor) + bearings.sum(Bearing.on_walls) + bearings.sum(Bearing.falling)
    == cells.sum(Cell.weight)
}

pub fn weigh(cells: [Cell]) -> List<Bearing> {
  proved require cell.is_framed(cells) and props.are_upright(cells)
  claim has_footings_of(result, cells)
  claim is_handed_down(result, cells)
  claim only_presses(result, cells)
  claim is_balanced(result, cells)

  footings = List.filled_by(cells.size, place => footing_of(cells, place))
  var bearings = List<Bearing>()
  for place, content in cells {
    invariant bearings.sum(kept) == cells[..place].sum(Cell.weight)

    invariant every other: Place { burden(bearings, other) == 0 }

    bearings.push(Bearing { footing: footings[place], load: content.weight() })
  }

  hand_down(edit bearings, shares_of(footings))
  proof kept_is_accounted_for(bearings)
  bearings
}

// Works from the top down. A roof can hand its load to a place on its left, which has had its
// turn, and then the sweep steps back to that place.
fn hand_down(edit bearings: List<Bearing>, first_shares: [Share]) {
  proved require has_solid_supports(bearings)
  proved require every bearing in bearings {
    bearing.load >= 0 and bearing.to_first == 0 and bearing.to_second == 0
  }

  claim every place, bearing in bearings { has_only_grown(bearing, old bearings[place]) }
  claim has_same_footings(bearings, old bearings)
  claim bearings.sum(kept) == old bearings.sum(kept)
  claim every bearing in bearings { is_done(bearing) }
  claim has_same_weights(bearings, old bearings)

  var place = 0
  while place < bearings.size {
    invariant has_same_footings(bearings, old bearings)
    invariant has_same_weights(bearings, old bearings)
    invariant every other, bearing in bearings {
      has_only_grown(bearing, old bearings[other])
        and is_within_shares(bearing, first_shares.get(other) else 0)
    }

    // Handing a load on never changes the total, and nothing behind the sweep has any left to hand.
    invariant bearings.sum(kept) == old bearings.sum(kept)
    invariant 0 <= place <= bearings.size
      and every earlier in 0..place { is_done(bearings[earlier]) }

    before = bearings[place]
    if before.footing is :supported(support) and before.load != before.to_first + before.to_second {
      to_first = before.load * first_shares[place] / shares.whole
      to_second = before.load - to_first
      bearings[place] = Bearing { ..before, to_first, to_second }
      bearings[support.first].load += to_first - before.to_first
      bearings[support.second].load += to_second - before.to_second
      place = min(place + 1, min(support.first, support.second))
    } else {
      place += 1
    }
  }
}

spec fn has_only_grown(now: Bearing, before: Bearing) -> Bool {
  now.load >= before.load and now.to_first >= 0 and now.to_second >= 0
}

// Neither support has been handed more than its share, so a later hand-over takes nothing back.
spec fn is_within_shares(bearing: Bearing, share: Share) -> Bool {
  due = bearing.load * share / shares.whole
  bearing.to_first <= due and bearing.to_second <= bearing.load - due
}

spec fn has_solid_supports(bearings: [Bearing]) -> Bool {
  every bearing in bearings {
    if bearing.footing is :supported(it) {
      0 <= it.first < bearings.size
        and bearings[it.first].footing is not :vacant
        and 0 <= it.second < bearings.size
        and bearings[it.second].footing is not :vacant
    }
  }
}

spec fn has_same_footings(these: [Bearing], those: [Bearing]) -> Bool {
  these.size == those.size
    and every place in 0..these.size { these[place].footing == those[place].footing }
}

spec fn has_same_weights(these: [Bearing], those: [Bearing]) -> Bool {
  these.size == those.size and every place in 0..these.size {
    these[place].load - burden(these, place) == those[place].load - burden(those, place)
  }
}

proof fn kept_is_accounted_for(bearings: [Bearing]) {
  require every bearing in bearings { is_done(bearing) }
  claim bearings.sum(kept)
    == bearings.sum(Bearing.on_floor)
      + bearings.sum(Bearing.on_walls)
      + bearings.sum(Bearing.falling)

  if bearings.size > 0 { kept_is_accounted_for(bearings[..bearings.size - 1]) }
}
