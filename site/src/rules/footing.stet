// Which neighbors hold each grain up.
import ./cell { Cell }
import ./lattice { Place, Side, below, beside }

// A cradled grain rests on two things and a perched one on one. A wedged grain is part of a roof:
// it has nothing beneath it, and leans on the neighbor beside it.
pub type Stance = cradled | perched | wedged

// Where there's only one support, `first` and `second` are the same.
pub data Support { stance: Stance, first: Place, second: Place }

pub type Footing = vacant | floor | wall | unsupported | supported(Support)

pub fn footing_of(cells: [Cell], place: Place) -> Footing {
  claim (result is :vacant) == (cells[place] is :air)
  claim (result is :floor) == (cells[place] is :floor)
  claim (result is :wall) == (cells[place] is :wall)

  // Nothing rests on air, and a grain rests only on what touches it from below or from the side.
  claim if result is :supported(it) { cells[it.first] is not :air and cells[it.second] is not :air }
  claim if result is :supported(it) and cells[place] is :grain(_, _) {
    can_lean_on(place, it.first) and can_lean_on(place, it.second)
  }

  // A prop's load goes to what's under its base, and it's unsupported only if nothing is.
  claim if cells[place] is :prop(base) {
    if result is :supported(it) { stands_on(cells, base, it) } else { is_undermined(cells, base) }
  }

  // A grain never counts as unsupported unless there's a gap for it to fall into.
  claim if result is :unsupported and cells[place] is :grain(_, bond) {
    if bond == :loose {
      any side: Side {
        cells.get(below(place, side)) is some(:air)
          or cells.get(below(beside(place, side), side)) is some(:air)
      }
    } else {
      every side: Side { cells[below(place, side)] is :air }
    }
  }

  match cells[place] {
    :air => :vacant
    :floor => :floor
    :wall => :wall
    :prop(base) => standing_at(cells, base)
    :grain(_, :loose) => if can_roll(cells, place) {
      :unsupported
    } else {
      standing_at(cells, place)
    }
    :grain(_, _) => if is_over_air(cells, place) {
      wedged_at(cells, place)
    } else {
      standing_at(cells, place)
    }
  }
}

pub spec fn is_undermined(cells: [Cell], place: Place) -> Bool {
  every side: Side { cells[below(place, side)] is :air }
}

// The supports are all that's beneath a place, and nothing else.
spec fn stands_on(cells: [Cell], place: Place, support: Support) -> Bool {
  solid = [below(place, :left), below(place, :right)].filter(it => cells[it] is not :air)
  match support.stance {
    :cradled => solid == [support.first, support.second]
    :perched => solid == [support.first] and support.second == support.first
    :wedged => false
  }
}

spec fn can_lean_on(place: Place, other: Place) -> Bool {
  any side: Side { other == below(place, side) or other == beside(place, side) }
}

pub fn is_over_air(cells: [Cell], place: Place) -> Bool {
  cells[below(place, :left)] is :air and cells[below(place, :right)] is :air
}

fn standing_at(cells: [Cell], place: Place) -> Footing {
  (left, right) = (below(place, :left), below(place, :right))
  match (cells[left] is :air, cells[right] is :air) {
    (false, false) => :supported(Support { stance: :cradled, first: left, second: right })
    (false, true) => :supported(Support { stance: :perched, first: left, second: left })
    (true, false) => :supported(Support { stance: :perched, first: right, second: right })
    (true, true) => :unsupported
  }
}

// A grain in a roof leans toward the nearer end of it.
fn wedged_at(cells: [Cell], place: Place) -> Footing {
  side: Side = match (span(cells, place, :left), span(cells, place, :right)) {
    (none, none) => return :unsupported
    (some(_), none) => :left
    (none, some(_)) => :right
    (some(left), some(right)) => if left <= right { :left } else { :right }
  }

  neighbor = beside(place, side)
  :supported(Support { stance: :wedged, first: neighbor, second: neighbor })
}

// How far it is along a roof to something that stands. It's none if a gap or a loose grain comes
// first.
fn span(cells: [Cell], place: Place, side: Side) -> Int? {
  claim if result is not none { cells[beside(place, side)] is not :air }

  var end = beside(place, side)
  loop {
    invariant end == beside(place, side) or cells[beside(place, side)] is not :air

    match cells[end] {
      :air | :grain(_, :loose) => return none
      :grain(_, _) if is_over_air(cells, end) => end = beside(end, side)
      else => return (end - place).abs()
    }
  }
}

fn can_roll(cells: [Cell], place: Place) -> Bool { way_down(cells, place, :left) is not none }

// Where a loose grain would go. It drops into a gap beneath it, or else rolls over the shoulder of
// a slope, which is why rubble lies at 30 degrees.
pub fn way_down(cells: [Cell], place: Place, favored: Side) -> Place? {
  claim if result is some(gap) { cells[gap] is :air and gap > place }

  other = favored.opposite()
  if cells[below(place, favored)] is :air { return below(place, favored) }
  if cells[below(place, other)] is :air { return below(place, other) }
  if is_steep(cells, place, favored) { return below(beside(place, favored), favored) }
  if is_steep(cells, place, other) { return below(beside(place, other), other) }
  none
}

fn is_steep(cells: [Cell], place: Place, side: Side) -> Bool {
  cells[beside(place, side)] is :air and cells[below(beside(place, side), side)] is :air
}
