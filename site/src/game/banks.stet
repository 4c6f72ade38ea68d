// The banks to dig, and how each is laid down.
import shading { Vec2, exp, noise, smoothstep, vec2 }
import ../rules/cell { Cell, Grain, Soil }
import ../rules/heap { Heap }
import ./space

// The camp is on level ground, and the bank rises to the right of its toe.
pub const ground_y: F32 = 32.5
pub const toe_x: F32 = 23

pub type Species = ammonite | trilobite | fish | fern | starfish
pub data Fossil { species: Species, at: Vec2 }

// A lens is an oval of one soil. `dip` is how far it sinks for each step to the right.
pub data Lens { soil: Soil, center: Vec2, radii: Vec2, dip: F32 }

// A bank is gravel, apart from its lenses and a dune of sand on top.
pub data Bank {
  name: Text,
  advice: Text,
  height: F32,
  dune_depth: F32,
  props: Size,
  lenses: List<Lens>,
  fossils: List<Fossil>,
}

fn lens(soil: Soil, center: Vec2, radii: Vec2, dip: F32 = 0) -> Lens {
  Lens { soil, center, radii, dip }
}

fn fossil(species: Species, x: F32, y: F32) -> Fossil { Fossil { species, at: vec2(x, y) } }

pub const all: List<Bank> = [
  Bank {
    name: "The Gravel Pit",
    advice: "When the roof glows red, set a prop under it.",
    height: 28,
    dune_depth: 3,
    props: 5,
    lenses: [
      lens(:clay, vec2(62, 18), vec2(40, 2.4), dip: -0.08),
      lens(:clay, vec2(20, 38), vec2(34, 2)),
      lens(:ironstone, vec2(74, 38), vec2(20, 2), dip: -0.1),
    ],
    fossils: [fossil(:ammonite, 38, 30), fossil(:fish, 53, 28), fossil(:trilobite, 68, 31)],
  },
]

pub fn Bank.surface_y(self, x: F32) -> F32 { surface_y(@height, x) }

pub fn surface_y(height: F32, x: F32) -> F32 {
  inland = max(x - toe_x, 0)
  hummocks = (inland * 0.17 + height).sin() * smoothstep(15, 45, inland)
  ground_y - height * (1 - exp(-inland / 15)) + hummocks
}

fn Bank.soil_at(self, point: Vec2) -> Soil? {
  depth = point.y - @surface_y(point.x)
  if depth < 0 { return none }
  if depth < @dune_depth * smoothstep(44, 56, point.x) { return :sand }

  // Real beds are wavy.
  bent = point + vec2(0, noise(point * 0.16) * 2.4 - 1.2)
  @lenses.last_where(it => it.covers(bent))?.soil else :gravel
}

fn Lens.covers(self, point: Vec2) -> Bool {
  offset = point - @center
  (vec2(offset.x, offset.y - offset.x * @dip) / @radii).length() < 1
}

pub fn Bank.lay_down(self) -> Heap {
  var laid = Heap(cell.framed(place => {
    soil = @soil_at(space.center(place)) else return Cell.air
    Cell.grain(Grain { id: place, soil }, if soil == :sand { :loose } else { :packed })
  }))

  while not laid.is_at_rest() { _ = laid.step() }
  laid
}
