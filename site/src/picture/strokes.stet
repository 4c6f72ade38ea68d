// Tapering lines with round ends. Whatever isn't ground or light is built from them.
import graphics { Fragment }
import shading { Quad, Rgb, Rgba, Vec2, mix, saturate, vec2 }
import ./paint { Shot }

pub data Stroke {
  from: Vec2,
  to: Vec2,
  from_radius: F32,
  to_radius: F32,
  color: Rgb,
  opacity: F32 = 1,
}

pub fn taper(from: Vec2, to: Vec2, from_radius: F32, to_radius: F32, color: Rgb) -> Stroke {
  Stroke { from, to, from_radius, to_radius, color }
}

pub fn line(from: Vec2, to: Vec2, radius: F32, color: Rgb) -> Stroke {
  taper(from, to, radius, radius, color)
}

pub fn dot(at: Vec2, radius: F32, color: Rgb) -> Stroke {
  line(at, at + vec2(0.001, 0), radius, color)
}

pub fn Stroke.quad(self, shot: Shot) -> Quad {
  Quad.stroke(@from, @to, max(@from_radius, @to_radius) + shot.pixel)
}

// It's shaded as if it were round, and lit from the upper left as the pebbles are.
pub fn Stroke.color_at(self, pixel: Fragment, shot: Shot) -> Rgba {
  (at, span) = (pixel.position_2d(), @to - @from)
  along = saturate((at - @from).dot(span) / max(span.length_squared(), 0.000001))
  (offset, radius) = (at - @from.mix(@to, along), mix(@from_radius, @to_radius, along))
  shade = 0.85 + offset.dot(vec2(-0.25, -0.3)) / max(radius, shot.pixel)
  (@color * max(shade, 0)).with_alpha(shot.cover(offset.length() - radius) * @opacity)
}
