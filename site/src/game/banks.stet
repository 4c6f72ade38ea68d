// The banks to dig, and how each is laid down.
import shading { Vec2, exp, noise, smoothstep, vec2 }
import ../rules/cell { Cell, Grain, Soil }
import ../rules/heap { Heap }
import ../rules/props
import ./space

// The camp is on level ground, and the bank rises to the right of its toe.
pub const ground_y: F32 = 32.5
pub const toe_x: F32 = 23

pub type Species = ammonite | trilobite | fish | fern | starfish
pub data Fossil { species: Species, at: Vec2 }

// A lens is an oval of one soil. `dip` is how far it sinks for each step to the right.
pub data Lens { soil: Soil, center: Vec2, radii: Vec2, dip: F32 }

// A bank is gravel, apart from its lenses and a dune of sand on top.
pub data Bank {
  name: Text,
  advice: Text,
  height: F32,
  dune_depth: F32,
  props: Size,
  lenses: List<Lens>,
  fossils: List<Fossil>,
}

fn lens(soil: Soil, center: Vec2, radii: Vec2, dip: F32 = 0) -> Lens {
  Lens { soil, center, radii, dip }
}

fn fossil(species: Species, x: F32, y: F32) -> Fossil { Fossil { species, at: vec2(x, y) } }

pub const all: List<Bank> = [
  Bank {
    name: "The Gravel Pit",
    advice: "When the roof glows red, set a prop under it.",
    height: 28,
    dune_depth: 3,
    props: 5,
    lenses: [
      lens(:clay, vec2(62, 18), vec2(40, 2.4), dip: -0.08),
      lens(:clay, vec2(20, 38), vec2(34, 2)),
      lens(:ironstone, vec2(74, 38), vec2(20, 2), dip: -0.1),
    ],
    fossils: [fossil(:ammonite, 38, 30), fossil(:fish, 53, 28), fossil(:trilobite, 68, 31)],
  },
  Bank {
    name: "Ironstone Ledge",
    advice: "Green ironstone is slow to dig, but it makes a roof that spans twice as far.",
    height: 30,
    dune_depth: 3,
    props: 3,
    lenses: [
      lens(:clay, vec2(70, 13), vec2(34, 2.5), dip: 0.05),
      lens(:ironstone, vec2(60, 26.5), vec2(42, 3.2)),
      lens(:sand, vec2(14, 38), vec2(16, 2)),
      lens(:clay, vec2(62, 38.5), vec2(30, 2)),
    ],
    fossils: [fossil(:fern, 42, 30.4), fossil(:starfish, 60, 30.4), fossil(:ammonite, 80, 30.4)],
  },
  Bank {
    name: "Running Sands",
    advice: "Yellow sand has no grip at all. Open a pocket and it pours.",
    height: 29,
    dune_depth: 6,
    props: 4,
    lenses: [
      lens(:clay, vec2(30, 39), vec2(40, 2.2)),
      lens(:sand, vec2(46, 20), vec2(7, 2.6), dip: -0.1),
      lens(:sand, vec2(62, 25), vec2(8, 3), dip: 0.15),
      lens(:sand, vec2(80, 19), vec2(8, 3.5), dip: -0.1),
      lens(:sand, vec2(44, 37), vec2(6, 1.8)),
    ],
    fossils: [fossil(:starfish, 39, 29), fossil(:trilobite, 57, 34.5), fossil(:fish, 74, 34.5)],
  },
  Bank {
    name: "The Clay Seam",
    advice: "Red clay grips better than gravel. Keep it overhead as the seam dips.",
    height: 30,
    dune_depth: 4,
    props: 3,
    lenses: [
      lens(:ironstone, vec2(72, 17), vec2(26, 1.8), dip: 0.3),
      lens(:clay, vec2(60, 26), vec2(44, 4.4), dip: 0.33),
      lens(:sand, vec2(44, 33), vec2(17, 2), dip: 0.33),
      lens(:ironstone, vec2(20, 38), vec2(20, 1.8), dip: 0.2),
    ],
    fossils: [
      fossil(:fern, 42, 22), fossil(:fish, 55, 26.5), fossil(:ammonite, 68, 31),
      fossil(:trilobite, 81, 35.5),
    ],
  },
  Bank {
    name: "The Final Exam",
    advice: "The deeper she goes, the more there is to hold up. Even a prop has a limit.",
    height: 31,
    dune_depth: 4,
    props: 5,
    lenses: [
      lens(:ironstone, vec2(68, 13), vec2(30, 3.6), dip: -0.05),
      lens(:clay, vec2(40, 25), vec2(18, 3), dip: 0.15),
      lens(:sand, vec2(60, 22), vec2(9, 2.6)),
      lens(:sand, vec2(82, 25), vec2(6, 2.4), dip: -0.2),
      lens(:ironstone, vec2(70, 34), vec2(11, 2.4)),
      lens(:clay, vec2(18, 38), vec2(26, 2), dip: 0.05),
    ],
    fossils: [
      fossil(:starfish, 36, 28), fossil(:fern, 47, 32), fossil(:fish, 59, 38.5),
      fossil(:ammonite, 72, 38.5), fossil(:trilobite, 85, 37),
    ],
  },
]

// The first follows the last.
pub fn after(bank: Bank) -> Bank {
  index = all.find(bank) else panic("it isn't one of the banks")
  all[(index + 1) % all.size]
}

pub fn Bank.surface_y(self, x: F32) -> F32 { surface_y(@height, x) }

pub fn surface_y(height: F32, x: F32) -> F32 {
  inland = max(x - toe_x, 0)
  hummocks = (inland * 0.17 + height).sin() * smoothstep(15, 45, inland)
  ground_y - height * (1 - exp(-inland / 15)) + hummocks
}

fn Bank.soil_at(self, point: Vec2) -> Soil? {
  depth = point.y - @surface_y(point.x)
  if depth < 0 { return none }
  if depth < @dune_depth * smoothstep(44, 56, point.x) { return :sand }

  // Real beds are wavy.
  bent = point + vec2(0, noise(point * 0.16) * 2.4 - 1.2)
  @lenses.last_where(it => it.covers(bent))?.soil else :gravel
}

fn Lens.covers(self, point: Vec2) -> Bool {
  offset = point - @center
  (vec2(offset.x, offset.y - offset.x * @dip) / @radii).length() < 1
}

pub fn Bank.lay_down(self) -> Heap {
  claim props.count(result.cells) == 0

  var laid = Heap(cell.framed(place => {
    soil = @soil_at(space.center(place)) else return Cell.air
    Cell.grain(Grain { id: place, soil }, if soil == :sand { :loose } else { :packed })
  }))

  laid.settle()
  laid
}
