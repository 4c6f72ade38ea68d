// The chains of force: a beam of light across each contact, as bright as what's handed over it.
import graphics { Fragment }
import shading { Quad, Rgb, Rgba, Vec2, exp }
import ../game/space
import ../rules/heap { Heap }
import ../rules/lattice { Place, below, beside }
import ./paint { Shot }

pub data Beam { from: Vec2, to: Vec2, width: F32, light: Rgb }

// The forces between a place and three of its neighbors. The other three keep theirs with it.
data Contacts { down_left: F32 = 0, down_right: F32 = 0, right: F32 = 0 }
Contacts is vector

pub type Chains { contacts: List<Contacts> }

// A force that's less than this isn't drawn.
const faintest: F32 = 150

pub fn Chains.new() -> Chains {
  Chains { contacts: List.filled(lattice.place_count, Contacts {}) }
}

// The old forces fade as the new ones brighten, so that the eye can follow a chain as it shifts.
pub fn Chains.follow(edit self, heap: Heap, seconds: F32) {
  fade = paint.easing(7, seconds)
  for edit contact in @contacts { contact *= 1 - fade }
  for place, bearing in heap.bearings {
    if bearing.footing is :supported(support) and heap.cells[place] is :grain(_, _) {
      @press(place, support.first, F32(bearing.to_first) * fade)
      @press(place, support.second, F32(bearing.to_second) * fade)
    }
  }
}

fn Chains.press(edit self, from: Place, to: Place, force: F32) {
  if to == below(from, :left) {
    @contacts[from].down_left += force
  } else if to == below(from, :right) {
    @contacts[from].down_right += force
  } else {
    @contacts[min(from, to)].right += force
  }
}

pub fn Chains.beams(self, seats: [Vec2]) -> List<Beam> {
  var beams = List<Beam>()
  for place, it in @contacts {
    from = seats[place]
    if it.down_left > faintest {
      beams.push(beam(from, seats[below(place, :left)], it.down_left))
    }

    if it.down_right > faintest {
      beams.push(beam(from, seats[below(place, :right)], it.down_right))
    }

    if it.right > faintest {
      beams.push(beam(from, seats[beside(place, :right)], it.right))
    }
  }

  beams
}

pub fn beam(from: Vec2, to: Vec2, force: F32) -> Beam {
  Beam { from, to, width: min(0.035 + force.sqrt() * 0.0011, 0.27), light: paint.load_light(force) }
}

pub fn Beam.quad(self, shot: Shot) -> Quad { Quad.stroke(@from, @to, (@width + shot.pixel) * 2) }

pub fn Beam.color_at(self, pixel: Fragment, shot: Shot) -> Rgba {
  at = pixel.position_2d()

  // A beam that's thinner than a pixel is drawn wider and dimmer, so that it doesn't break up.
  width = max(@width, shot.pixel * 0.6)
  across = space.distance_to_line(at, @from, @to) / width

  // Pulses run down the chains, the way that the weight goes.
  pulse = 1 + 0.22 * (at.y * 0.8 - shot.time * 2.6 + (at.x * 0.3).sin() * 2).sin()
  (@light * (exp(-across * across) * pulse * @width / width)).opaque()
}
