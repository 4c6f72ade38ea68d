// What all of the shaders share.
import shading { Rgb, Vec2, rgb, saturate, smoothstep, vec2 }

// `pixel` is the width of one of the screen's pixels, in grains.
pub data Shot { time: F32, pixel: F32, lamp: Lamp }

// The lamp on the student's helmet.
pub data Lamp { at: Vec2, facing: F32 }

// A pool of light around her, and a cone in front.
pub fn Lamp.light_on(self, point: Vec2) -> Rgb {
  offset = point - @at
  cone = smoothstep(0.75, 0.97, offset.normalize_or_zero().dot(vec2(@facing * 0.97, 0.24)))
  rgb(1, 0.78, 0.48) * ((3 + cone * 11) / (1 + offset.length_squared() * 0.11))
}

// How much of a pixel a shape covers, given the distance to its edge, which is negative inside it.
pub fn Shot.cover(self, distance: F32) -> F32 { saturate(0.5 - distance / @pixel) }

// The light that a load gives off. It goes from a dim blue through amber to white.
pub fn load_light(newtons: F32) -> Rgb {
  level = max(newtons / 9000, 0).sqrt()
  hue = rgb(0.12, 0.32, 1)
    .mix(rgb(1, 0.43, 0.1), smoothstep(0.24, 0.56, level))
    .mix(rgb(1, 0.66, 0.26), smoothstep(0.6, 1.4, level))
  hue * min(level * 0.55 + level * level * 1.8, 5)
}

// How much of the way to its goal something goes in this time, if it's easing there at this rate.
pub fn easing(rate: F32, seconds: F32) -> F32 { 1 - shading.exp(-rate * seconds) }

pub const alarm_light = rgb(2.2, 0.05, 0.07)

// How red something is at this strain. It throbs as it nears its limit.
pub fn alarm(strain: F32, time: F32) -> F32 {
  smoothstep(0.35, 0.9, strain) * (0.8 + 0.2 * (time * 7).sin())
}
