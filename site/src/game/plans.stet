// How the student gets to a point: she walks as far as makes sense, and digs straight from there.
import shading { Vec2, vec2 }
import ../rules/lattice { Place }
import ./routes { Ground }
import ./space

// People point at where her chest should be, which is this far from her feet.
pub const to_chest = vec2(0, -1.6)

// She cuts a tunnel one row taller than she is.
const cut_rows = routes.height + 1
const cut_radius: F32 = 1.05

// A straight line for her feet to follow.
pub data Cut { from: Place, to: Place }

// `steps` has the next step last.
pub data Plan { goal: Vec2, steps: List<Place>, cut: Cut? }

pub fn Plan.cut_length(self) -> F32 {
  cut = @cut else return 0
  space.distance(cut.from, space.center(cut.to))
}

pub fn make(ground: Ground, start: Place, goal: Vec2) -> Plan {
  open = ground.routes_from(start)
  (is_solid, end) = (ground.has_grain(space.place_near(goal)), end_for(ground, goal))
  target = space.center(end)
  nearest = open.best((place, _) => space.distance(place, target))
  is_near = space.distance(nearest, target) < 2
  face = if is_near {
    nearest
  } else {
    open.best((place, effort) => trouble(target - space.center(place), effort))
  }

  cut = if is_near and not is_solid { none } else { some(Cut { from: face, to: end }) }
  Plan { goal, steps: open.steps_to(face), cut }
}

// Where her feet should end up. A goal in the sky stands for the ground beneath it.
fn end_for(ground: Ground, goal: Vec2) -> Place {
  var end = space.place_near(goal - to_chest)
  while ground.is_sky(end) { end = lattice.raised(end, -1) }
  end
}

// Walking is less trouble than digging, and she'd rather dig on the level.
fn trouble(dig: Vec2, walk: Int) -> F32 { dig.length() + dig.y.abs() * 0.7 + F32(walk) * 0.35 }

// Of the neighbors that are nearer to the end, the one that strays least from the line.
pub fn Cut.step_from(self, here: Place) -> Place? {
  (start, end) = (space.center(@from), space.center(@to))
  lattice.neighbors(here)
    .filter(it => lattice.is_inside(it) and space.distance(it, end) < space.distance(here, end))
    .min_by(
      it => space.distance_to_line(space.center(it), start, end) + space.distance(it, end) * 0.5
    )
}

// The highest grain that has to go before she can stand in a place.
pub fn obstacle(ground: Ground, feet: Place) -> Place? {
  bottom = space.center(feet)
  top = bottom - vec2(0, F32(cut_rows - 1) * space.row_height)
  space.places_along(top, bottom, cut_radius).first_where(place => {
    ground.has_grain(place) and 0 <= lattice.row_of(feet) - lattice.row_of(place) < cut_rows
  })
}
