// The props and the ladders.
import shading { Vec2, rgb, vec2 }
import ../game/space
import ../rules/heap { Heap }
import ../rules/lattice { Place }
import ../rules/props { Prop }
import ./chains { Beam }
import ./paint
import ./seats { seat }
import ./strokes { Stroke, line }

pub const pine = rgb(0.5, 0.24, 0.085)

// A post between a cap and a sole, with a brace under each end of the cap.
pub fn strokes_of(prop: Prop, alarm: F32 = 0) -> List<Stroke> {
  (top, bottom) = ends_of(prop)
  wood = pine.mix(paint.alarm_light, alarm)
  [
    line(top + vec2(0, 1.1), top + vec2(-0.85, 0), 0.1, wood * 0.7),
    line(top + vec2(0, 1.1), top + vec2(0.85, 0), 0.1, wood * 0.7),
    line(top + vec2(0, 0.2), bottom - vec2(0, 0.2), 0.32, wood),
    line(top - vec2(1.15, 0), top + vec2(1.15, 0), 0.2, wood),
    line(bottom - vec2(0.75, 0), bottom + vec2(0.75, 0), 0.18, wood),
  ]
}

// The chain of force goes on down the post.
pub fn beam_of(prop: Prop, heap: Heap) -> Beam {
  (top, bottom) = ends_of(prop)
  full = chains.beam(top, bottom, F32(heap.bearings[prop.head].load))
  Beam { ..full, width: full.width * 0.55 }
}

fn ends_of(prop: Prop) -> (Vec2, Vec2) {
  x = (space.center(prop.head).x + space.center(prop.base).x) / 2
  (vec2(x, seat(prop.head).y - 0.25), vec2(x, seat(prop.base).y + 0.3))
}

// The piece of ladder under a place. It ignores the stagger of the rows, so that pieces line up.
pub fn ladder_at(place: Place) -> List<Stroke> {
  middle = vec2(F32(lattice.column_of(place)) + 0.25, space.center(place).y + 0.4)
  (across, down, wood) = (vec2(0.45, 0), vec2(0, space.row_height), pine * 0.55)
  [
    line(middle - across, middle + across, 0.06, wood),
    line(middle - across - down, middle - across + down, 0.07, wood),
    line(middle + across - down, middle + across + down, 0.07, wood),
  ]
}
