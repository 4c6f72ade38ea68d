// The grains as they're seen. Each glides after the place that the rules give it, and glows by its
// load.
import graphics { Fragment }
import shading { Quad, Rgb, Rgba, Vec2, mix, random, rgb, saturate, smoothstep, vec2 }
import ../game/banks
import ../rules/cell { Grain, Soil }
import ../rules/heap { Heap }
import ./paint { Shot }

// `grit` is a random number that gives each pebble its own size and outline.
pub data Pebble {
  at: Vec2,
  color: Rgb,
  grit: F32,
  turn: F32,
  size: F32 = 1,
  load: F32 = 0,
  strain: F32 = 0,
}

table color_of(soil: Soil) -> Rgb {
  :sand      => rgb(0.2, 0.15, 0.075)
  :gravel    => rgb(0.026, 0.029, 0.045)
  :clay      => rgb(0.062, 0.022, 0.026)
  :ironstone => rgb(0.008, 0.05, 0.052)
}

fn Pebble.new(grain: Grain, at: Vec2) -> Pebble {
  shade = 0.65 + 0.7 * random(grain.id + 30_000)
  Pebble {
    at,
    color: color_of(grain.soil) * shade,
    grit: random(grain.id + 40_000),
    turn: F32(grain.id % 63),
  }
}

// A grain's pebble is at its id.
pub type Pebbles { by_id: List<Pebble?> }

pub fn Pebbles.new(heap: Heap) -> Pebbles { Pebbles { by_id: List.filled(heap.cells.size, none) } }

pub fn Pebbles.in_heap(self, heap: Heap) -> List<Pebble> {
  heap.cells.filter_map(content => if content is :grain(grain, _) {
    @by_id[grain.id]
  } else {
    none
  })
}

pub fn Pebbles.in_spoil(self, heap: Heap) -> List<Pebble> {
  heap.spoil.filter_map(grain => @by_id[grain.id])
}

pub fn Pebbles.follow(edit self, heap: Heap, seats: [Vec2], seconds: F32) {
  (glide, fade) = (paint.easing(16, seconds), paint.easing(7, seconds))
  for place, content in heap.cells {
    :grain(grain, _) = content else continue
    if @by_id[grain.id] is none { @by_id[grain.id] = Pebble(grain, seats[place]) }
    if edit @by_id[grain.id] is some(pebble) {
      pebble.roll_toward(seats[place], glide)
      pebble.size = mix(pebble.size, 1, glide)
      pebble.load = mix(pebble.load, F32(heap.bearings[place].load), fade)
      pebble.strain = mix(pebble.strain, min(heap.peril(place), 2), fade)
    }
  }

  for order, grain in heap.spoil {
    if @by_id[grain.id] is none { @by_id[grain.id] = Pebble(grain, on_spoil_heap(order)) }
    if edit @by_id[grain.id] is some(pebble) {
      pebble.fly_toward(on_spoil_heap(order), seconds)
      pebble.size = mix(pebble.size, spoil_size, fade)
      pebble.load *= 1 - fade
      pebble.strain = 0
    }
  }
}

// The spoil heap is behind the camp, so its grains look smaller.
const spoil_size: F32 = 0.45

// Each grain lands on the outside of those before it, and the golden ratio spreads them evenly.
fn on_spoil_heap(order: Int) -> Vec2 {
  spread = F32(order).sqrt() * 0.4
  across = shading.fract(F32(order) * 0.618034) * 2 - 1
  vec2(7 + across * spread, banks.ground_y - 0.1 - (1 - across.abs()) * spread * 0.65)
}

fn Pebble.fly_toward(edit self, goal: Vec2, seconds: F32) {
  (way, stride) = (goal - @at, (22 + @grit * 14) * seconds)

  // Aiming high bends its path into a lob.
  aim = way - vec2(0, min(way.x.abs() * 0.3, 3))
  @at = if way.length() <= stride { goal } else { @at + aim.normalize_or_zero() * stride }
}

fn Pebble.roll_toward(edit self, goal: Vec2, part: F32) {
  stride = (goal - @at) * part
  @at += stride
  @turn -= stride.x * 2
}

const reach: F32 = 0.66

pub fn Pebble.quad(self) -> Quad { Quad.square(@at, reach * @size) }

pub fn Pebble.color_at(self, pixel: Fragment, shot: Shot) -> Rgba? {
  offset = (pixel.uv * 2 - 1) * reach
  angle = offset.y.atan2(offset.x + 0.0001) + @turn
  radius = 0.45
    + @grit * 0.1
    + (angle * 2).sin() * 0.035
    + (angle * 3 + @grit * 40).sin() * 0.025
    + (angle * 5).sin() * 0.01
  cover = shot.cover((offset.length() - radius) * @size)
  if cover == 0 { return none }

  outward = offset / radius
  dome = saturate(1 - outward.length_squared()).sqrt()
  skylight = 0.22 + saturate(dome * 0.6 + outward.dot(vec2(-0.4, -0.6)))
  glow = paint.load_light(@load) * (0.02 + dome * dome * 0.13)
  lit = @color * (shot.lamp.light_on(@at) * 0.6 + 1)
  (lit.mix(paint.alarm_light, paint.alarm(@strain, shot.time)) * skylight + glow).with_alpha(cover)
}
