// Which part of the world the window shows.
import shading { Camera2d, Vec2, clamp, vec2 }
import ../game/space

// The part that's worth showing, which leaves room for the toolbar under the floor.
const stage_size = vec2(space.width + 5, 52)
const stage_corner = vec2(-2.5, space.floor_y + 9.5 - stage_size.y)

const most_zoom: F32 = 5

// What's brought into view is at least this many pixels from the edge.
const margin: F32 = 8

// At a zoom of 1 the whole stage shows, wherever the center is. `window` is in pixels.
pub type Framing { window: Vec2, zoom: F32, center: Vec2 }

// A tall window starts zoomed in, or the grains would be too small to see.
pub fn Framing.new(window: Vec2, center: Vec2) -> Framing {
  Framing { window, zoom: clamp(1.2 * window.y / window.x, 1, most_zoom), center }
}

pub fn Framing.resize(edit self, window: Vec2) {
  if window != @window { self = Framing(window, @center) }
}

pub fn Framing.camera(self) -> Camera2d {
  size = @window * (max(stage_size.x / @window.x, stage_size.y / @window.y) / @zoom)
  (wanted, spare) = (@center - size / 2 - stage_corner, stage_size - size)
  offset = vec2(keep_on_stage(wanted.x, spare.x, 0.5), keep_on_stage(wanted.y, spare.y, 0.7))
  Camera2d { top_left: stage_corner + offset, size }
}

// If the window is larger than the stage, `before` is the part of the excess that's above it, or to
// its left.
fn keep_on_stage(offset: F32, spare: F32, before: F32) -> F32 {
  if spare < 0 { spare * before } else { clamp(offset, 0, spare) }
}

pub fn Framing.point_under(self, pixel: Vec2) -> Vec2 {
  shown = @camera()
  shown.top_left + shown.size * pixel / @window
}

// Pans if it has to, and returns the pixel that's then nearest to a point.
pub fn Framing.bring_into_view(edit self, point: Vec2) -> Vec2 {
  shown = @camera()
  pixel = (point - shown.top_left) * @window / shown.size
  inside = pixel.max(vec2(1, 1) * margin).min(@window - margin)
  if inside != pixel { @drag(pixel, inside, 1) }
  inside
}

// Zooms, and carries whatever was under one pixel to another.
pub fn Framing.drag(edit self, from: Vec2, to: Vec2, scale: F32) {
  held = @point_under(from)
  @zoom = clamp(@zoom * scale, 1, most_zoom)
  @center = held - @camera().size * (to / @window - 0.5)
}

pub fn Framing.drift_toward(edit self, point: Vec2, part: F32) {
  @center = @center.mix(point, part)
}
