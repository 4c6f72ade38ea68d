// Bars under the floor and behind the walls, each as long as the load that arrives there.
import shading { Vec2, vec2 }
import ../game/space
import ../rules/heap { Heap }
import ../rules/lattice { Place }
import ./chains { Beam }
import ./paint

data Gauge { place: Place, root: Vec2, outward: Vec2, load: F32 = 0 }

pub type Gauges { all: List<Gauge> }

const longest: F32 = 3.4

pub fn Gauges.new(heap: Heap) -> Gauges {
  var all = List<Gauge>()
  for place, content in heap.cells {
    center = space.center(place)
    if content is :floor {
      all.push(Gauge { place, root: vec2(center.x, space.floor_y + 0.9), outward: vec2(0, 1) })
    }

    if content is :wall {
      side = shading.sign(center.x - space.width / 2)
      all.push(Gauge {
        place,
        root: vec2(space.width / 2 + side * (space.width / 2 + 0.3), center.y),
        outward: vec2(side, 0),
      })
    }
  }

  Gauges { all }
}

pub fn Gauges.follow(edit self, heap: Heap, seconds: F32) {
  fade = paint.easing(5, seconds)
  for edit gauge in @all {
    gauge.load = shading.mix(gauge.load, F32(heap.bearings[gauge.place].load), fade)
  }
}

pub fn Gauges.beams(self) -> List<Beam> {
  @all.filter(it => it.load > 20).map(it => Beam {
    from: it.root,
    to: it.root + it.outward * (longest * shading.tanh(it.load / 22_000)),
    width: 0.17,
    light: paint.load_light(it.load) * 0.5,
  })
}
