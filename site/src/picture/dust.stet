// Dust, chips and sparks. They're only for show, and weigh nothing.
import graphics { Fragment }
import math { tau }
import random { Rng }
import shading { Quad, Rgb, Rgba, Vec2, direction, rgb, smoothstep, vec2 }
import ../game/excavation { Event }
import ./paint

table Kind | radius: F32 | speed: F32 | gravity: F32 | lifetime: F32 | opacity: F32 | color: Rgb {
  cloud    | 2.2         | 4          | -0.5         | 3             | 0.09         | rgb(0.4, 0.27, 0.19)
  chip     | 0.14        | 9          | 30           | 0.45          | 1            | rgb(2.5, 1.4, 0.6)
  splinter | 0.3         | 18         | 30           | 0.9           | 1            | rgb(2, 0.7, 0.2)
  sparkle  | 0.22        | 13         | -2           | 1.8           | 1            | rgb(2, 4, 3)
}

// `life` runs down from 1 to 0.
pub data Mote {
  at: Vec2,
  velocity: Vec2,
  radius: F32,
  gravity: F32,
  lifetime: F32,
  color: Rgba,
  life: F32 = 1,
}

// `tremor` is how hard the picture is shaking, in grains.
pub type Dust { pub readonly motes: List<Mote> = [], pub readonly tremor: F32 = 0, chance: Rng }

const most_motes = 500

pub fn Dust.new() -> Dust { Dust { chance: random.new(1) } }

pub fn Dust.raise(edit self, event: Event) {
  match event.what {
    :dug => @scatter(:chip, 3, event.at)
    :prop_set => @scatter(:cloud, 5, event.at)
    :prop_lost => @scatter(:splinter, 30, event.at)
    :found => @scatter(:sparkle, 60, event.at)
    :warned => @scatter(:cloud, 8, event.at)
    :broke_away => {
      @scatter(:cloud, 1, event.at)
      @tremor = min(@tremor + 0.01, 0.25)
    }
  }
}

fn Dust.scatter(edit self, kind: Kind, count: Int, at: Vec2) {
  for _ in 0..min(count, most_motes - @motes.size) {
    velocity = direction(F32(@chance.float() * tau)) * (kind.speed * F32(@chance.float()))
    color = kind.color.with_alpha(kind.opacity)
    @motes.push(Mote {
      at,
      velocity,
      radius: kind.radius,
      gravity: kind.gravity,
      lifetime: kind.lifetime,
      color,
    })
  }
}

pub fn Dust.drift(edit self, seconds: F32) {
  drag = 1 - paint.easing(2, seconds)
  for edit mote in @motes {
    mote.velocity = mote.velocity * drag + vec2(0, mote.gravity * seconds)
    mote.at += mote.velocity * seconds
    mote.life -= seconds / mote.lifetime
  }

  @motes.retain(it => it.life > 0)
  @tremor *= drag * drag
}

pub fn Mote.quad(self) -> Quad { Quad.square(@at, @radius) }

pub fn Mote.color_at(self, pixel: Fragment) -> Rgba {
  density = smoothstep(0.5, 0, (pixel.uv - 0.5).length()) * smoothstep(0, 0.7, @life)
  @color.rgb().with_alpha(@color.a * density)
}
