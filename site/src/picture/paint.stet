// What all of the shaders share.
import shading { Rgb, Vec2, rgb, saturate, smoothstep }

// `pixel` is the width of one of the screen's pixels, in grains.
pub data Shot { time: F32, pixel: F32 }

// How much of a pixel a shape covers, given the distance to its edge, which is negative inside it.
pub fn Shot.cover(self, distance: F32) -> F32 { saturate(0.5 - distance / @pixel) }

// The light that a load gives off. It goes from a dim blue through amber to white.
pub fn load_light(newtons: F32) -> Rgb {
  level = max(newtons / 14_000, 0).sqrt()
  hue = rgb(0.1, 0.2, 0.75)
    .mix(rgb(0.95, 0.42, 0.12), smoothstep(0.15, 0.55, level))
    .mix(rgb(1, 0.7, 0.28), smoothstep(0.55, 1.2, level))
  hue * min(level * 0.35 + level * level * 1.7, 4)
}

// How much of the way to its goal something goes in this time, if it's easing there at this rate.
pub fn easing(rate: F32, seconds: F32) -> F32 { 1 - shading.exp(-rate * seconds) }
