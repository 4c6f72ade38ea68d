// Where the student can go without digging. Her place is where her feet are.
import ../rules/cell { Cell }
import ../rules/footing { is_over_air }
import ../rules/lattice { Place, above, beside, raised }
import ./banks
import ./space

// She's this many rows tall.
pub const height = 4

const ladder_effort = 2

pub data Ground { cells: [Cell], bank_height: F32 }

pub fn Ground.has_grain(self, place: Place) -> Bool { @cells.get(place) is some(:grain(_, _)) }

pub fn Ground.has_room(self, place: Place) -> Bool {
  if not lattice.is_inside(place) { return false }
  for row in 0..height {
    if @has_grain(raised(place, row)) { return false }
  }

  true
}

// She can step over a dip that's one grain deep.
pub fn Ground.has_foothold(self, place: Place) -> Bool {
  not is_over_air(@cells, place) or not is_over_air(@cells, raised(place, -1))
}

// Whether a place was once inside the bank, so that there's a back wall to fix a ladder to.
pub fn Ground.is_in_cut(self, place: Place) -> Bool {
  center = space.center(place)
  center.y > banks.surface_y(@bank_height, center.x) - 1
}

pub fn Ground.is_sky(self, place: Place) -> Bool {
  not @has_foothold(place) and not @is_in_cut(place)
}

// Whether the next column has a grain this high or higher, so that there's a ledge to hang a ladder
// from.
fn Ground.is_below_ledge(self, place: Place) -> Bool {
  var rung = place, next = raised(place, 1)
  while rung >= 0 {
    if @has_grain(beside(rung, :left)) or @has_grain(beside(rung, :right)) { return true }
    (rung, next) = (next, above(above(rung, :left), :right))
  }

  false
}

pub fn Ground.can_hold_her(self, place: Place) -> Bool {
  not @is_sky(place) or @is_below_ledge(place)
}

// Ladders only go straight up and down. Wherever she is, she can let one down.
fn Ground.can_step(self, from: Place, to: Place) -> Bool {
  if not @has_room(to) { return false }
  if not @can_hold_her(to) { return to == rung_below(from) }
  @has_foothold(from) or @has_foothold(to) or lattice.column_of(from) == lattice.column_of(to)
}

// In the last column, every other place is wall.
fn rung_below(place: Place) -> Place {
  under = raised(place, -1)
  if lattice.is_inside(under) { under } else { beside(under, :left) }
}

pub data Arrival { from: Place, effort: Int }

// Every place that she can get to from `start`, with the last step of the easiest way there.
pub type Routes { start: Place, pub readonly arrivals: Map<Place, Arrival> }

pub fn Ground.routes_from(self, start: Place) -> Routes {
  var arrivals = Map<Place, Arrival>(), waiting = Deque<Place>()
  arrivals[start] = Arrival { from: start, effort: 0 }
  waiting.push_back(start)
  while waiting.pop_front() is some(from) {
    for to in lattice.neighbors(from) {
      if not lattice.is_inside(to) { continue }
      effort = arrivals[from].effort + @effort_at(to)
      if arrivals.get(to) is some(known) and known.effort <= effort { continue }
      if not @can_step(from, to) { continue }
      arrivals[to] = Arrival { from, effort }
      waiting.push_back(to)
    }
  }

  Routes { start, arrivals }
}

fn Ground.effort_at(self, place: Place) -> Int {
  if is_over_air(@cells, place) { ladder_effort } else { 1 }
}

// The steps to a place that she can get to, with the first one last.
pub fn Routes.steps_to(self, end: Place) -> List<Place> {
  var steps = List<Place>(), place = end
  while place != @start {
    steps.push(place)
    place = @arrivals[place].from
  }

  steps
}

// The place with the lowest score, which is given each one and the effort of getting there.
pub fn Routes.best(self, score: fn(Place, Int) -> F32) -> Place {
  @arrivals.keys().min_by(place => score(place, @arrivals[place].effort))
    else panic("her start is always among them")
}
