// Which part of the world the window shows.
import shading { Camera2d, Vec2, vec2 }
import ../game/space

// The part that's worth showing, which leaves room for the toolbar under the floor.
const stage_left: F32 = -2.5
const stage_size = vec2(space.width + 5, 52)
const stage_bottom: F32 = space.floor_y + 9.5

// The whole stage, standing on the bottom of a window of this size.
pub fn fit(window: Vec2) -> Camera2d {
  size = window * max(stage_size.x / window.x, stage_size.y / window.y)
  Camera2d { top_left: vec2(stage_left + (stage_size.x - size.x) / 2, stage_bottom - size.y), size }
}
