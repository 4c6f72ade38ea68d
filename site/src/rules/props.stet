// Where props fit.
import ./cell { Cell }
import ./footing
import ./lattice { Place, Side, above, raised, row_of }

// The rows from a prop's base to its head.
const shortest = 2
const tallest = 9

pub data Prop { head: Place, base: Place }

pub fn Prop.passes_through(self, place: Place) -> Bool {
  lattice.column_of(place) == lattice.column_of(@base) and @head <= place <= @base
}

// A prop's base is inside the walls, and from 2 to 9 rows straight below its head.
pub spec fn is_upright(head: Place, base: Place) -> Bool {
  lattice.is_inside(base)
    and lattice.column_of(base) == lattice.column_of(head)
    and 2 <= row_of(base) - row_of(head) <= 9
}

pub spec fn are_upright(cells: [Cell]) -> Bool {
  every head, content in cells {
    if content is :prop(base) { is_upright(head, base) }
  }
}

pub spec fn count(cells: [Cell]) -> Int { cells.count(it => it is :prop(_)) }

// The prop that would reach from floor to roof through a place, if one can.
pub fn fit(cells: [Cell], through: Place) -> Prop? {
  claim if result is some(prop) { cells[prop.head] is :air }

  // It's set with something under its base and a grain on its head.
  claim if cell.is_framed(cells) and result is some(prop) {
    is_upright(prop.head, prop.base)
      and lattice.column_of(prop.base) == lattice.column_of(through)
      and any side: Side { cells[lattice.below(prop.base, side)] is not :air }
      and any side: Side { cells[above(prop.head, side)] is :grain(_, _) }
  }

  // Its post passes through nothing.
  claim if cell.is_framed(cells) and result is some(prop) {
    every up in 0..=row_of(prop.base) - row_of(prop.head) { cells[raised(prop.base, up)] is :air }
  }

  if cells[through] is not :air { return none }
  var base = through
  while footing.is_over_air(cells, base) {
    invariant if cell.is_framed(cells) {
      cells.get(base) is some(:air) and lattice.column_of(base) == lattice.column_of(through)
    }

    base = raised(base, -1)
  }

  // It won't balance on another's head.
  under = [cells[lattice.below(base, :left)], cells[lattice.below(base, :right)]]
  if under.all(it => it is :air | :prop(_)) { return none }
  for height in 1..=min(tallest, row_of(base) - 1) {
    invariant if cell.is_framed(cells) {
      every up in 0..height { cells[raised(base, up)] is :air }
    }

    head = raised(base, height)
    if cells[head] is not :air { return none }
    roof = [cells[above(head, :left)], cells[above(head, :right)]]
    if roof.any(it => it is :prop(_)) { return none }
    if height >= shortest and roof.any(it => it is :grain(_, _)) { return Prop { head, base } }
  }

  none
}

// Each is listed once.
pub fn all_that_fit(cells: [Cell]) -> List<Prop> {
  claim every through in 0..cells.size {
    if fit(cells, through) is some(prop) { result.has(prop) }
  }

  claim every prop in result {
    any through in 0..cells.size { fit(cells, through) == some(prop) }
  }

  var found = List<Prop>()
  for through in 0..cells.size {
    if fit(cells, through) is some(prop) and not found.has(prop) { found.push(prop) }
  }

  found
}

pub fn standing(cells: [Cell]) -> List<Prop> {
  claim result.size == count(cells)
  claim every prop in result { cells.get(prop.head) == some(:prop(prop.base)) }

  var found = List<Prop>()
  for head, content in cells {
    if content is :prop(base) { found.push(Prop { head, base }) }
  }

  found
}
