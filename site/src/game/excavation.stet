// One attempt at one bank.
import shading { Vec2 }
import ../rules/footing
import ../rules/heap { Heap }
import ../rules/lattice { Place }
import ../rules/props { Prop }
import ./banks { Bank }
import ./space

pub const ticks_a_second = 15

pub const scoop_radius: F32 = 1.5

pub type Excavation {
  pub readonly bank: Bank,
  pub readonly heap: Heap,
  pub readonly spare_props: Size,
}

pub fn Excavation.new(bank: Bank) -> Excavation {
  Excavation { bank, heap: bank.lay_down(), spare_props: bank.props }
}

pub fn Excavation.tick(edit self) {
  for slip in @heap.step() {
    // A prop that was undermined can be used again, but one that was crushed can't.
    if slip.content is :prop(base) and footing.is_over_air(@heap.cells, base) { @spare_props += 1 }
  }
}

// Takes out the grains along a stroke, wherever it is.
pub fn Excavation.scoop(edit self, from: Vec2, to: Vec2) {
  @dig(space.places_along(from, to, scoop_radius))
}

fn Excavation.dig(edit self, places: [Place]) {
  grains = places.filter(place => @heap.cells[place] is :grain(_, _))
  if not grains.is_empty() { @heap.dig(grains) }
}

// Lets a few grains of spoil fall from a point.
pub fn Excavation.pour(edit self, at: Vec2) {
  for place in space.places_along(at, at, 0.8) { @heap.pour(place) }
}

// The standing prop at a point.
pub fn Excavation.prop_at(self, at: Vec2) -> Prop? {
  props.standing(@heap.cells)
    .first_where(it => space.distance_to_line(at, space.center(it.head), space.center(it.base)) < 1)
}

// The prop that could be set nearest to a point. People aim at the roof itself as often as under
// it.
pub fn Excavation.prop_for(self, at: Vec2) -> Prop? {
  if @spare_props == 0 { return none }
  for place in space.places_along(at, at, 2.5).sorted_by(it => space.distance(it, at)) {
    if props.fit(@heap.cells, place) is some(prop) { return prop }
  }

  none
}

pub fn Excavation.set_prop(edit self, at: Vec2) -> Bool {
  prop = @prop_for(at) else return false
  if not @heap.set_prop(prop.base) { return false }
  @spare_props -= 1
  true
}

pub fn Excavation.take_prop(edit self, at: Vec2) -> Bool {
  prop = @prop_at(at) else return false
  @heap.remove_prop(prop.head)
  @spare_props += 1
  true
}
