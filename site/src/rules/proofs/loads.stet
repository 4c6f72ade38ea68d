part of loads

spec fn has_only_grown(now: Bearing, before: Bearing) -> Bool {
  now.load >= before.load and now.to_first >= 0 and now.to_second >= 0
}

// Neither support has been handed more than its share, so a later hand-over takes nothing back.
spec fn is_within_shares(bearing: Bearing, share: Share) -> Bool {
  due = bearing.load * share / shares.whole
  bearing.to_first <= due and bearing.to_second <= bearing.load - due
}

spec fn leans(bearing: Bearing, on: Int) -> Bool {
  bearing.footing is :supported(it) and it.first == on and it.second == on
}

spec fn has_no_circle(bearings: [Bearing]) -> Bool {
  bearings.size == lattice.place_count
    and every place in 0..bearings.size { leads_down(bearings, place) }
}

// A load goes to a lower row, or along its own to a neighbor that doesn't lean back.
spec fn leads_down(bearings: [Bearing], place: Place) -> Bool {
  :supported(it) = bearings[place].footing else return true
  if row_of(it.first) > row_of(place) { return row_of(it.second) > row_of(place) }
  it.second == it.first
    and (it.first - place).abs() == 1
    and row_of(it.first) == row_of(place)
    and bearings.get(it.first) is some(neighbor)
    and not leans(neighbor, place)
}

const heaviest_grain = 1000
const heaviest_heap = heaviest_grain * lattice.place_count
const most_turns = 2 * (lattice.place_count + 2) * lattice.place_count

// The sweep goes back and then forward at most once before it gets farther than it has been.
spec fn turns_left(bearings: [Bearing], place: Place, farthest: Int) -> Int {
  is_going_back = bearings.get(place) is some(it) and not is_done(it)
  (lattice.place_count - farthest) * 2 * lattice.place_count
    + if is_going_back { lattice.place_count + place } else { farthest - place }
}

spec fn has_solid_supports(bearings: [Bearing]) -> Bool {
  every bearing in bearings {
    if bearing.footing is :supported(it) {
      0 <= it.first < bearings.size
        and bearings[it.first].footing is not :vacant
        and 0 <= it.second < bearings.size
        and bearings[it.second].footing is not :vacant
    }
  }
}

spec fn has_same_footings(these: [Bearing], those: [Bearing]) -> Bool {
  these.size == those.size
    and every place in 0..these.size { these[place].footing == those[place].footing }
}

spec fn has_same_weights(these: [Bearing], those: [Bearing]) -> Bool {
  these.size == those.size and every place in 0..these.size {
    these[place].load - burden(these, place) == those[place].load - burden(those, place)
  }
}

proof fn kept_is_accounted_for(bearings: [Bearing]) {
  require every bearing in bearings { is_done(bearing) }
  claim bearings.sum(kept)
    == bearings.sum(Bearing.on_floor)
      + bearings.sum(Bearing.on_walls)
      + bearings.sum(Bearing.falling)

  if bearings.size > 0 { kept_is_accounted_for(bearings[..bearings.size - 1]) }
}

proof fn none_keeps_more_than_all(bearings: [Bearing], place: Place) {
  require 0 <= place < bearings.size and every bearing in bearings { kept(bearing) >= 0 }
  claim kept(bearings[place]) <= bearings.sum(kept)
}

proof fn footings_lead_down(bearings: [Bearing], cells: [Cell]) {
  require cell.is_framed(cells) and props.are_upright(cells) and has_footings_of(bearings, cells)
  claim has_solid_supports(bearings) and has_no_circle(bearings)

  prove every place in 0..cells.size { leads_down(bearings, place) } by {
    footing_leads_down(bearings, cells, place)
  }
}

proof fn footing_leads_down(bearings: [Bearing], cells: [Cell], place: Place) {
  require cell.is_framed(cells) and props.are_upright(cells) and has_footings_of(bearings, cells)
  require 0 <= place < cells.size
  claim leads_down(bearings, place)
}

proof fn own_weights_are_kept(after: [Bearing], before: [Bearing], cells: [Cell]) {
  require has_same_weights(after, before) and before.size == cells.size
  require every place, bearing in before {
    bearing.load == cells[place].weight() and burden(before, place) == 0
  }

  require every bearing in after { is_done(bearing) }
  claim is_handed_down(after, cells)
}
