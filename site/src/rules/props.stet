// Where props fit.
import ./cell { Cell }
import ./footing
import ./lattice { Place, above, raised, row_of }

// The rows from a prop's base to its head.
const shortest = 2
const tallest = 9

pub data Prop { head: Place, base: Place }

// The prop that would reach from floor to roof through a place, if one can.
pub fn fit(cells: [Cell], through: Place) -> Prop? {
  claim if result is some(prop) { cells[prop.head] is :air }

  if cells[through] is not :air { return none }
  var base = through
  while footing.is_over_air(cells, base) { base = raised(base, -1) }
  for height in 1..=min(tallest, row_of(base) - 1) {
    head = raised(base, height)
    if cells[head] is not :air { return none }
    roof = [cells[above(head, :left)], cells[above(head, :right)]]
    if roof.any(it => it is :prop(_)) { return none }
    if height >= shortest and roof.any(it => it is :grain(_, _)) { return Prop { head, base } }
  }

  none
}

pub fn standing(cells: [Cell]) -> List<Prop> {
  var found = List<Prop>()
  for head, content in cells {
    if content is :prop(base) { found.push(Prop { head, base }) }
  }

  found
}
