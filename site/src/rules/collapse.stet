// How the things that slip are moved, in one step of a collapse.
import shading
import ./cell { Bond, Cell, Grain }
import ./footing
import ./lattice { Place, Side }
import ./props
import ./slips

part proofs/collapse

// Something that slipped, as it was beforehand. `to` is the same as `from` for a prop, and for a
// grain whose gap was taken. What has no support has no limit, so there's only ever one cause.
pub data Slip { from: Place, to: Place, content: Cell, cause: Cause }
pub type Cause = unsupported | overloaded

pub fn Slip.fells_prop(self, cause: Cause) -> Bool { @content is :prop(_) and @cause == cause }

// Moves each in turn, and returns the same slips with where they went.
pub fn let_all_go(edit cells: List<Cell>, found: [Slip]) -> List<Slip> {
  proved require cell.is_framed(cells) and props.are_upright(cells) and is_lowest_first(found)
  proved require every slip in found { is_ready(cells, slip) }
  claim are_same_slips(result, found) and follows_from(cells, old cells, result)
  claim never panics
  claim terminates

  var moved = List<Slip>()
  for next, slip in found {
    invariant are_same_slips(moved, found[..next]) and follows_from(cells, old cells, moved)

    // Nothing has moved into the place of a slip that's still to come.
    invariant every later in next..found.size {
      has_stayed(found[later].content, cells[found[later].from])
        and every earlier in moved { earlier.to != found[later].from }
    }

    spec before = cells
    to = let_go(edit cells, slip.from)
    proof unrest_changes(before, cells, slip.from, to)
    moved.push(Slip { ..slip, to })
  }

  moved
}

// A prop that's let go is gone. A grain comes loose, and moves unless another has taken its gap.
// The result is where it is now.
fn let_go(edit cells: List<Cell>, from: Place) -> Place {
  proved require cell.is_framed(cells) and props.are_upright(cells) and lattice.is_inside(from)
  claim cell.is_framed(cells) and props.are_upright(cells)
  claim cells.size == old cells.size and cells.sum(Cell.weight) == old cells.sum(Cell.weight)
  claim every grain: Grain { copies(cells, grain) == copies(old cells, grain) }
  claim if old cells[from] is :grain(grain, bond) {
    cells[result] == :grain(grain, :loose) and is_one_move(from, result, bond)
  } else {
    result == from and cells[from] is :air
  }

  claim props.count(cells)
    == props.count(old cells) - if old cells[from] is :prop(_) { 1 } else { 0 }
  claim result == from or (old cells[result] is :air and cells[from] is :air)
  claim if old cells[from] is :grain(_, _) and footing.has_way_down(old cells, from) {
    footing.can_drop(old cells, from, result)
  }

  claim every place, before in old cells {
    if place != from and place != result {
      if before is :grain(grain, :packed) and shakes(from, old cells[from], place) {
        cells[place] == :grain(grain, :shaken)
      } else {
        cells[place] == before
      }
    }
  }

  claim never panics
  claim terminates

  :grain(grain, bond) = cells[from] else {
    cells[from] = :air
    return from
  }

  favored: Side = if shading.random(grain.id +% from *% 7919) < 0.5 { :left } else { :right }
  to = slips.way_out(cells, from, favored) else from
  cells[from] = :air
  cells[to] = :grain(grain, :loose)
  if bond != :loose {
    shake(edit cells, lattice.above(from, :left))
    shake(edit cells, lattice.above(from, :right))
  }

  to
}

fn shake(edit cells: List<Cell>, place: Place) {
  if cells.get(place) is some(:grain(grain, :packed)) { cells[place] = :grain(grain, :shaken) }
}

// ## What the claims mean

pub spec fn copies(cells: [Cell], grain: Grain) -> Int {
  cells.count(it => it is :grain(held, _) and held == grain)
}

// Whether a place holds the same thing as before, though it may have been shaken.
pub spec fn has_stayed(before: Cell, after: Cell) -> Bool {
  after == before or (before is :grain(grain, :packed) and after == :grain(grain, :shaken))
}

// A grain that has slipped is loose, and is one move from where it was.
pub spec fn has_landed(cells: [Cell], slip: Slip) -> Bool {
  :grain(grain, bond) = slip.content else return slip.to == slip.from
  cells.get(slip.to) == some(:grain(grain, :loose)) and is_one_move(slip.from, slip.to, bond)
}

pub spec fn has_dropped_if_able(cells: [Cell], slip: Slip) -> Bool {
  slip.content is not :grain(_, _)
    or lattice.row_of(slip.to) > lattice.row_of(slip.from)
    or every side: Side { cells.get(lattice.below(slip.from, side)) is not some(:air) }
}

// It never rises. It drops a row, to within a grain and a half, or stays, or breaks out sideways.
spec fn is_one_move(from: Place, to: Place, bond: Bond) -> Bool {
  drop = lattice.row_of(to) - lattice.row_of(from)
  sway = (lattice.halves_across(to) - lattice.halves_across(from)).abs()
  (drop == 1 and sway <= 3) or to == from or (drop == 0 and sway == 2 and bond != :loose)
}

pub spec fn shakes(from: Place, content: Cell, place: Place) -> Bool {
  content is :grain(_, :packed | :shaken) and any side: Side { from == lattice.below(place, side) }
}

// How many slips a heap could still have: one for each prop, and for each grain, one to come loose
// and one for each row beneath it.
pub spec fn unrest(cells: [Cell]) -> Int {
  claim result >= 0

  range_list(0, cells.size).sum(place => unrest_at(cells, place))
}

spec fn unrest_at(cells: [Cell], place: Int) -> Int {
  if not 0 <= place < lattice.place_count { return 0 }
  rows_beneath = lattice.floor_row - lattice.row_of(place)
  match cells.get(place) {
    some(:grain(_, :loose)) => rows_beneath
    some(:grain(_, _)) => rows_beneath + 1
    some(:prop(_)) => 1
    else => 0
  }
}

pub spec fn is_lowest_first(found: [Slip]) -> Bool {
  every later in 0..found.size {
    every earlier in 0..later { found[earlier].from > found[later].from }
  }
}

// It's still in its place, and if it's loose, it has somewhere to go.
spec fn is_ready(cells: [Cell], slip: Slip) -> Bool {
  cells.get(slip.from) == some(slip.content) and match slip.content {
    :air | :floor | :wall => false
    :grain(_, :loose) => footing.has_way_down(cells, slip.from)
    else => true
  }
}

spec fn are_same_slips(moved: [Slip], found: [Slip]) -> Bool {
  moved.size == found.size
    and (every k, slip in moved { slip == Slip { ..found[k], to: slip.to } })
    and every cause: Cause {
      moved.count(it => it.fells_prop(cause)) == found.count(it => it.fells_prop(cause))
    }
}

// These slips, and nothing else, have turned `before` into `after`.
spec fn follows_from(after: [Cell], before: [Cell], moved: [Slip]) -> Bool {
  cell.is_framed(after)
    and props.are_upright(after)
    and after.size == before.size
    and after.sum(Cell.weight) == before.sum(Cell.weight)
    and (every grain: Grain { copies(after, grain) == copies(before, grain) })
    and props.count(after) == props.count(before) - moved.count(it => it.content is :prop(_))
    and (if moved.is_empty() { after == before } else { unrest(after) < unrest(before) })
    and (every slip in moved { has_landed(after, slip) })
    and (every slip in moved { has_dropped_if_able(after, slip) })
    and every place, content in before {
      if content is not :air and not moved.any(it => it.from == place) {
        has_stayed(content, after[place])
          and (after[place] != content)
            == (content is :grain(_, :packed)
              and moved.any(it => shakes(it.from, it.content, place)))
      }
    }
}
