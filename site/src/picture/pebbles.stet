// The grains as they're seen. Each glides after the place that the rules give it, and glows by its
// load.
import graphics { Fragment }
import shading { Quad, Rgb, Rgba, Vec2, random, rgb, saturate, smoothstep, vec2 }
import ../rules/cell { Grain, Soil }
import ../rules/heap { Heap }
import ./paint { Shot }

// `grit` is a random number that gives each pebble its own size and outline.
pub data Pebble { at: Vec2, color: Rgb, grit: F32, turn: F32, load: F32 = 0 }

table color_of(soil: Soil) -> Rgb {
  :sand      => rgb(0.2, 0.15, 0.075)
  :gravel    => rgb(0.026, 0.029, 0.045)
  :clay      => rgb(0.062, 0.022, 0.026)
  :ironstone => rgb(0.008, 0.05, 0.052)
}

fn Pebble.new(grain: Grain, at: Vec2) -> Pebble {
  shade = 0.65 + 0.7 * random(grain.id + 30_000)
  Pebble {
    at,
    color: color_of(grain.soil) * shade,
    grit: random(grain.id + 40_000),
    turn: F32(grain.id % 63),
  }
}

// A grain's pebble is at its id.
pub type Pebbles { by_id: List<Pebble?> }

pub fn Pebbles.new(heap: Heap) -> Pebbles { Pebbles { by_id: List.filled(heap.cells.size, none) } }

pub fn Pebbles.all(self) -> List<Pebble> { @by_id.filter_map(it => it) }

pub fn Pebbles.follow(edit self, heap: Heap, seats: [Vec2], seconds: F32) {
  (glide, fade) = (paint.easing(16, seconds), paint.easing(7, seconds))
  for place, content in heap.cells {
    :grain(grain, _) = content else continue
    if @by_id[grain.id] is none { @by_id[grain.id] = Pebble(grain, seats[place]) }
    if edit @by_id[grain.id] is some(pebble) {
      pebble.roll_toward(seats[place], glide)
      pebble.load = shading.mix(pebble.load, F32(heap.bearings[place].load), fade)
    }
  }
}

fn Pebble.roll_toward(edit self, goal: Vec2, part: F32) {
  stride = (goal - @at) * part
  @at += stride
  @turn -= stride.x * 2
}

const reach: F32 = 0.66

pub fn Pebble.quad(self) -> Quad { Quad.square(@at, reach) }

pub fn Pebble.color_at(self, pixel: Fragment, shot: Shot) -> Rgba? {
  offset = (pixel.uv * 2 - 1) * reach
  angle = offset.y.atan2(offset.x + 0.0001) + @turn
  radius = 0.45
    + @grit * 0.1
    + (angle * 2).sin() * 0.035
    + (angle * 3 + @grit * 40).sin() * 0.025
    + (angle * 5).sin() * 0.01
  cover = shot.cover(offset.length() - radius)
  if cover == 0 { return none }

  outward = offset / radius
  dome = saturate(1 - outward.length_squared()).sqrt()
  skylight = 0.22 + saturate(dome * 0.6 + outward.dot(vec2(-0.4, -0.6)))
  glow = paint.load_light(@load) * (0.02 + dome * dome * 0.13)
  (@color * skylight + glow).with_alpha(cover)
}
