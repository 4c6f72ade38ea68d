// Which neighbors hold each grain up.
import ./cell { Cell }
import ./lattice { Place, Side, below, beside }
import ./props

// A cradled grain rests on two things and a perched one on one. A wedged grain is part of a roof:
// it has nothing beneath it, and leans on the neighbor beside it.
pub type Stance = cradled | perched | wedged

// Where there's only one support, `first` and `second` are the same.
pub data Support { stance: Stance, first: Place, second: Place }

pub type Footing = vacant | floor | wall | unsupported | supported(Support)

pub fn footing_of(cells: [Cell], place: Place) -> Footing {
  proved require cell.is_framed(cells) and props.are_upright(cells) and 0 <= place < cells.size
  claim never panics
  claim terminates

  claim (result is :vacant) == (cells[place] is :air)
  claim (result is :floor) == (cells[place] is :floor)
  claim (result is :wall) == (cells[place] is :wall)

  // Nothing rests on air, and a grain rests only on what touches it from below or from the side.
  claim if result is :supported(it) { cells[it.first] is not :air and cells[it.second] is not :air }
  claim if result is :supported(it) and cells[place] is :grain(_, _) {
    can_lean_on(place, it.first) and can_lean_on(place, it.second)
  }

  claim (result is :unsupported) == lacks_support(cells, place)

  // A prop's load goes to what's under its base, and a grain's to what's under it. With nothing
  // there, a grain leans toward the nearer end of its roof.
  claim if result is :supported(it) {
    if cells[place] is :prop(base) {
      stands_on(cells, base, it)
    } else if is_in_roof(cells, place) {
      leans_on(cells, place, it)
    } else {
      stands_on(cells, place, it)
    }
  }

  match cells[place] {
    :air => :vacant
    :floor => :floor
    :wall => :wall
    :prop(base) => standing_at(cells, base)
    :grain(_, :loose) => if can_roll(cells, place) {
      :unsupported
    } else {
      standing_at(cells, place)
    }
    :grain(_, _) => if is_over_air(cells, place) {
      wedged_at(cells, place)
    } else {
      standing_at(cells, place)
    }
  }
}

pub spec fn lacks_support(cells: [Cell], place: Place) -> Bool {
  match cells[place] {
    :air | :floor | :wall => false
    :prop(base) => is_undermined(cells, base)
    :grain(_, :loose) => has_way_down(cells, place)
    :grain(_, _) => is_in_roof(cells, place)
      and every side: Side { roof_end(cells, place, side) is none }
  }
}

spec fn is_undermined(cells: [Cell], place: Place) -> Bool {
  every side: Side { cells.get(below(place, side)) is some(:air) }
}

// The supports are all that's beneath a place, and nothing else.
spec fn stands_on(cells: [Cell], place: Place, support: Support) -> Bool {
  solid = [below(place, :left), below(place, :right)].filter(it => cells[it] is not :air)
  match support.stance {
    :cradled => solid == [support.first, support.second]
    :perched => solid == [support.first] and support.second == support.first
    :wedged => false
  }
}

spec fn leans_on(cells: [Cell], place: Place, support: Support) -> Bool {
  support.stance == :wedged and support.second == support.first and any side: Side {
    support.first == beside(place, side) and is_nearer_end(cells, place, side)
  }
}

// It can drop into a gap beneath it, or roll through a gap beside it into one beyond.
pub spec fn can_drop(cells: [Cell], from: Place, to: Place) -> Bool {
  cells.get(to) is some(:air) and any side: Side {
    to == below(from, side)
      or (to == below(beside(from, side), side) and cells.get(beside(from, side)) is some(:air))
  }
}

pub spec fn has_way_down(cells: [Cell], place: Place) -> Bool {
  any to in 0..cells.size { can_drop(cells, place, to) }
}

spec fn is_in_roof(cells: [Cell], place: Place) -> Bool {
  cells[place] is :grain(_, :packed | :shaken) and is_undermined(cells, place)
}

// What a roof ends on, to one side of a place. It's none if that's a gap or a loose grain.
spec fn roof_end(cells: [Cell], place: Place, side: Side) -> Place? {
  claim if result is some(end) {
    0 <= end < cells.size and if side == :left { end < place } else { end > place }
  }

  decreases max(if side == :left { place } else { cells.size - place }, 0)

  next = if side == :left { place - 1 } else { place + 1 }
  if cells.get(next) is none | some(:air | :grain(_, :loose)) { return none }
  if is_in_roof(cells, next) { roof_end(cells, next, side) } else { next }
}

// A tie goes to the left.
spec fn is_nearer_end(cells: [Cell], place: Place, side: Side) -> Bool {
  end = roof_end(cells, place, side) else return false
  other = roof_end(cells, place, side.opposite()) else return true
  if side == :left { place - end <= other - place } else { end - place < place - other }
}

spec fn can_lean_on(place: Place, other: Place) -> Bool {
  any side: Side { other == below(place, side) or other == beside(place, side) }
}

pub fn is_over_air(cells: [Cell], place: Place) -> Bool {
  cells[below(place, :left)] is :air and cells[below(place, :right)] is :air
}

fn standing_at(cells: [Cell], place: Place) -> Footing {
  (left, right) = (below(place, :left), below(place, :right))
  match (cells[left] is :air, cells[right] is :air) {
    (false, false) => :supported(Support { stance: :cradled, first: left, second: right })
    (false, true) => :supported(Support { stance: :perched, first: left, second: left })
    (true, false) => :supported(Support { stance: :perched, first: right, second: right })
    (true, true) => :unsupported
  }
}

// A grain in a roof leans toward the nearer end of it.
fn wedged_at(cells: [Cell], place: Place) -> Footing {
  side: Side = match (span(cells, place, :left), span(cells, place, :right)) {
    (none, none) => return :unsupported
    (some(_), none) => :left
    (none, some(_)) => :right
    (some(left), some(right)) => if left <= right { :left } else { :right }
  }

  neighbor = beside(place, side)
  :supported(Support { stance: :wedged, first: neighbor, second: neighbor })
}

// How far it is along a roof to something that stands. It's none if a gap or a loose grain comes
// first.
fn span(cells: [Cell], place: Place, side: Side) -> Int? {
  claim if roof_end(cells, place, side) is some(end) {
    result is some(length) and length == (end - place).abs()
  } else {
    result is none
  }

  claim terminates

  var end = beside(place, side)
  loop {
    invariant roof_end(cells, place, side) == roof_end(cells, beside(end, side.opposite()), side)
    decreases if side == :left { end + 1 } else { cells.size - end }

    match cells[end] {
      :air | :grain(_, :loose) => return none
      :grain(_, _) if is_over_air(cells, end) => end = beside(end, side)
      else => return (end - place).abs()
    }
  }
}

fn can_roll(cells: [Cell], place: Place) -> Bool { way_down(cells, place, :left) is not none }

// Where a loose grain would go. It drops into a gap beneath it, or else rolls over the shoulder of
// a slope, which is why rubble lies at 30 degrees.
pub fn way_down(cells: [Cell], place: Place, favored: Side) -> Place? {
  claim if result is some(gap) { can_drop(cells, place, gap) }
  claim (result is none) == not has_way_down(cells, place)

  other = favored.opposite()
  if cells[below(place, favored)] is :air { return below(place, favored) }
  if cells[below(place, other)] is :air { return below(place, other) }
  if is_steep(cells, place, favored) { return below(beside(place, favored), favored) }
  if is_steep(cells, place, other) { return below(beside(place, other), other) }
  none
}

fn is_steep(cells: [Cell], place: Place, side: Side) -> Bool {
  cells[beside(place, side)] is :air and cells[below(beside(place, side), side)] is :air
}
