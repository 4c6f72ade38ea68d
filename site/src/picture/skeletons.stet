// The shape of each fossil, as the distance from a point to its nearest bone. Each fits in a circle
// of radius 1.
import math { tau }
import shading { Vec2, abs, clamp, direction, fract, ln, round, saturate, vec2 }
import ../game/banks { Species }
import ../game/space { distance_to_line }

pub fn distance(species: Species, at: Vec2) -> F32 {
  match species {
    :ammonite => ammonite(at)
    :trilobite => trilobite(at)
    :fish => fish(at)
    :fern => fern(at)
    :starfish => starfish(at)
  }
}

// Folds the lower half of a shape onto the upper, so that only one needs describing.
fn mirrored(at: Vec2) -> Vec2 { vec2(at.x, abs(at.y)) }

// The nearest of a row of ribs that are `gap` apart.
fn nearest_rib(x: F32, gap: F32, first: F32, last: F32) -> F32 {
  clamp(round(x / gap), first, last) * gap
}

// A spiral that doubles at each turn, divided into chambers.
fn ammonite(at: Vec2) -> F32 {
  from_eye = at - vec2(0.14, -0.08)
  (radius, turn) = (max(from_eye.length(), 0.01), from_eye.y.atan2(from_eye.x + 0.0001) / tau)
  whorl = ln(radius / 0.72) / ln(2) - turn
  seam = (0.09 - min(fract(whorl), 1 - fract(whorl))) * radius * 0.7
  chamber = fract(turn * 17 + (fract(whorl) - 0.5).powi(2) * 1.5)
  wall = (abs(chamber - 0.5) - 0.36) * radius * tau / 17
  max(max(seam, wall), whorl * radius)
}

fn trilobite(point: Vec2) -> F32 {
  at = mirrored(point)
  shield = max(((at - vec2(-0.45, 0)) * vec2(1.1, 1)).length() - 0.52, at.x + 0.44)
  eye = (at - vec2(-0.64, 0.22)).length() - 0.075
  horn = distance_to_line(at, vec2(-0.48, 0.48), vec2(0.2, 0.68)) - 0.03
  x = nearest_rib(at.x - at.y * at.y * 0.6, 0.16, -2, 5)
  rib = max(abs(at.x - at.y * at.y * 0.6 - x) - 0.052, at.y - 0.5 + (x + 0.3).powi(2) * 0.28)
  furrow = abs(at.y - 0.13 + at.x * 0.07) - 0.018
  min(max(shield, -eye), min(horn, max(rib, -furrow)))
}

fn fish(point: Vec2) -> F32 {
  at = mirrored(point)
  skull = max((at - vec2(-0.45, -0.2)).length() - 0.54, at.x + 0.48)
  eye = (point - vec2(-0.68, -0.08)).length() - 0.075
  spine = distance_to_line(at, vec2(-0.5, 0), vec2(0.65, 0)) - 0.04
  x = nearest_rib(at.x - at.y * 0.3, 0.17, -2, 2)
  rib = distance_to_line(at, vec2(x, 0), vec2(x + 0.12, 0.42 - (x + 0.2).powi(2) * 0.8)) - 0.033
  tail = min(
    distance_to_line(at, vec2(0.6, 0), vec2(0.9, 0.33)),
    distance_to_line(at, vec2(0.6, 0), vec2(0.88, 0.12)),
  ) - 0.035
  min(min(max(skull, -eye), spine), min(rib, tail))
}

fn fern(point: Vec2) -> F32 {
  at = mirrored(point - vec2(0, point.x * point.x * 0.25))
  stem = distance_to_line(at, vec2(-0.95, 0), vec2(0.9, 0)) - 0.028
  x = nearest_rib(at.x - at.y * 0.55, 0.21, -3, 3)
  length = 0.38 - x * 0.33
  plumpness = 0.07 - 0.16 * (saturate(at.y / length) - 0.5).powi(2)
  min(stem, distance_to_line(at, vec2(x, 0), vec2(x + length * 0.55, length)) - plumpness)
}

fn starfish(point: Vec2) -> F32 {
  nearest_arm = round(point.y.atan2(point.x + 0.0001) / tau * 5) * tau / 5
  at = point.rotate(direction(-nearest_arm))
  arm = distance_to_line(at, Vec2.zero(), vec2(0.88, 0)) - 0.25 + at.x * 0.22
  pore = (at - vec2(nearest_rib(at.x, 0.17, 0, 4), 0)).length() - 0.06 + at.x * 0.04
  max(arm, -pore)
}
