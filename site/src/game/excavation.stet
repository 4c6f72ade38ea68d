// One attempt at one bank.
import shading { Vec2 }
import ../rules/heap { Heap }
import ../rules/lattice { Place }
import ./banks { Bank }
import ./space

pub const ticks_a_second = 24

pub const scoop_radius: F32 = 1.5

pub type Excavation { pub readonly bank: Bank, pub readonly heap: Heap }

pub fn Excavation.new(bank: Bank) -> Excavation { Excavation { bank, heap: bank.lay_down() } }

pub fn Excavation.tick(edit self) { _ = @heap.step() }

// Takes out the grains along a stroke, wherever it is.
pub fn Excavation.scoop(edit self, from: Vec2, to: Vec2) {
  @dig(space.places_along(from, to, scoop_radius))
}

fn Excavation.dig(edit self, places: [Place]) {
  grains = places.filter(place => @heap.cells[place] is :grain(_, _))
  if not grains.is_empty() { @heap.dig(grains) }
}

// Lets a few grains of spoil fall from a point.
pub fn Excavation.pour(edit self, at: Vec2) {
  for place in space.places_along(at, at, 0.8) { @heap.pour(place) }
}
