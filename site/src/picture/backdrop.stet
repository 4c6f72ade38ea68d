// All that's behind the heap: an evening sky, hills, the back wall of the cut, and its steel frame.
import shading { Rgb, Vec2, abs, exp, floor, fract, noise, random, rgb, smoothstep, vec2 }
import ../game/banks { ground_y }
import ../game/space
import ./paint { Shot }

pub fn color_at(at: Vec2, bank_height: F32, shot: Shot) -> Rgb {
  beyond_walls = abs(at.x - space.width / 2) - (space.width / 2 - 0.6)
  beyond_frame = max(beyond_walls, at.y - space.floor_y)
  depth = at.y - banks.surface_y(bank_height, at.x)
  ground = earth(at)
    * if beyond_frame > 0 { shading.gray(0.25) } else { shot.lamp.light_on(at) + 1 }
  scenery = landscape(at, shot).mix(ground, shot.cover(0.6 - depth))

  // Above the ground, the walls go on as glass.
  glass = shot.cover(max(abs(beyond_walls - 0.15) - 0.15, depth)) * smoothstep(-26, 0, depth) * 0.1
  scenery
    .mix(rgb(0.5, 0.7, 0.9), glass)
    .mix(steel(beyond_frame), shot.cover(max(abs(beyond_frame - 0.3) - 0.3, -1 - depth)))
}

fn sky(at: Vec2, shot: Shot) -> Rgb {
  height = max(ground_y - 4 - at.y, 0)
  afterglow = exp(-abs(at.x - 9) * 0.03)
  rgb(0.005, 0.009, 0.03)
    + rgb(0.04, 0.06, 0.15) * exp(-height * 0.075)
    + rgb(0.95, 0.27, 0.1) * (exp(-height * 0.22) * afterglow)
    + rgb(0.7, 0.8, 1) * (stars(at, shot.time) * smoothstep(8, 26, height))
}

// Each square of the sky has one star, and most are too faint to see.
fn stars(at: Vec2, time: F32) -> F32 {
  square = (at / 1.5).map(floor)
  seed = (square.x * 3 + square.y * 1201).to_int_clamped(-1_000_000, 1_000_000)
  star = (square + vec2(random(seed), random(seed + 1)) * 0.7 + 0.15) * 1.5
  twinkle = 0.75 + 0.25 * (time * 1.7 + star.x * 40).sin()
  smoothstep(0.1, 0.0, (at - star).length()) * random(seed + 2).powi(9) * twinkle
}

// Three ranges of flat-topped hills, from far to near.
fn landscape(at: Vec2, shot: Shot) -> Rgb {
  var color = sky(at, shot)
  for range in 0..3 {
    nearness = F32(range)
    mesas = smoothstep(0.35, 0.62, noise(vec2(at.x * 0.085 + nearness * 7.3, nearness * 3 + 0.5)))
    ridge = ground_y
      - 5.5
      + nearness * 2.1
      - mesas * (4.2 - nearness * 1.2)
      - noise(vec2(at.x * 0.7, nearness)) * 0.4
    rock = rgb(0.2, 0.075, 0.11).mix(rgb(0.03, 0.02, 0.045), (nearness / 2).sqrt())
    color = color.mix(rock, shot.cover(ridge - at.y))
  }

  color
}

fn earth(at: Vec2) -> Rgb {
  beds = noise(vec2(at.x * 0.07, at.y * 0.9 + noise(at * 0.2) * 2))
  rgb(0.042, 0.024, 0.018) * (0.55 + beds * 0.6 + noise(at * 2.3) * 0.35)
}

// `across` runs from 0 on the frame's inner face to 0.6 on its outer one.
fn steel(across: F32) -> Rgb {
  rgb(0.05, 0.065, 0.09) * (0.6 + 1.6 * smoothstep(0.2, 0, across))
}
