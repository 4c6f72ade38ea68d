// Where each place is drawn. The rules use a perfect lattice, which would look like a honeycomb, so
// the picture bends it a little.
import shading { Vec2, noise, random, vec2 }
import ../game/space
import ../rules/lattice { Place }

// No seat is further than this from its place's center.
const most_bend: F32 = 0.7

pub fn all() -> List<Vec2> { List.filled_by(lattice.place_count, place => seat(place)) }

pub fn seat(place: Place) -> Vec2 {
  center = space.center(place)
  swell = vec2(noise(center * 0.33) - 0.5, (noise(center * 0.29 + 40) - 0.5) * 0.6) * 0.8
  jitter = (vec2(random(place + 10_000), random(place + 20_000)) - 0.5) * 0.27

  // The frame is straight, so the bending dies away toward it.
  from_frame = min(min(center.x, space.width - center.x), space.floor_y - center.y)
  center + (swell + jitter) * shading.saturate(from_frame / 2.5)
}

// The place inside the walls that's drawn nearest to a point.
pub fn nearest(point: Vec2) -> Place {
  var best = space.place_near(point)
  for rival in space.places_along(point, point, distance(best, point) + most_bend) {
    if distance(rival, point) < distance(best, point) { best = rival }
  }

  best
}

fn distance(place: Place, point: Vec2) -> F32 { (seat(place) - point).length() }
