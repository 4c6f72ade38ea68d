// The fossils as they're seen. A buried one glimmers through the grains, and one that has been
// found rises to shine over the camp.
import graphics { Fragment }
import shading { Quad, Rgba, Vec2, exp, mix, rgb, smoothstep, vec2 }
import ../game/banks { Species }
import ../game/excavation { Excavation }
import ./paint { Shot }
import ./skeletons

const radius: F32 = 2.5
const flight_seconds: F32 = 3

// The quad is this many radii wide, to leave room for a halo.
const margin: F32 = 1.4

// `flight` goes from 0 in its bed to 1 in the sky.
pub data Relic { species: Species, bed: Vec2, perch: Vec2, flight: F32 = 0 }

pub fn all_in(work: Excavation) -> List<Relic> {
  List.filled_by(work.bank.fossils.size, k => Relic {
    species: work.bank.fossils[k].species,
    bed: work.bank.fossils[k].at,
    perch: vec2(3 + F32(k) * 6, 18.5 - F32(k % 2) * 1.8),
  })
}

pub fn Relic.follow(edit self, work: Excavation, seconds: F32) {
  is_found = work.found.any(it => it.at == @bed)
  @flight = if is_found { min(@flight + seconds / flight_seconds, 1) } else { 0 }
}

pub fn Relic.quad(self, shot: Shot) -> Quad {
  along = smoothstep(0, 1, @flight)
  lift = along * (1 - along) * 24 + along * (shot.time + @bed.x).sin() * 0.2
  tilt = (@bed.x * 1.7).sin() * 0.5 * (1 - along * 0.6)
  Quad.rectangle(@bed.mix(@perch, along) - vec2(0, lift), vec2(2, 2) * (radius * margin), tilt)
}

pub fn Relic.color_at(self, pixel: Fragment, shot: Shot) -> Rgba {
  at = (pixel.uv * 2 - 1) * margin
  outside = skeletons.distance(@species, at) * radius
  glint = smoothstep(0.9, 1, (at.x + at.y * 0.5 - shot.time * 1.3 + @bed.x).sin())
  bone = rgb(0.3, 0.85, 0.7).mix(rgb(1.2, 1.05, 0.75), smoothstep(0, 0.1, @flight))
    * (1 + glint + @flight * (1 - @flight) * 8)

  // A shadow behind a buried fossil keeps the chains from hiding it.
  shadow = smoothstep(margin, 0.7, at.length()) * exp(-max(outside, 0)) * mix(0.93, 0, @flight)
  cover = shot.cover(outside)
  (bone * cover).with_alpha(max(cover, shadow))
}
