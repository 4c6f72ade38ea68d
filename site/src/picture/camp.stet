// The student's tent, and the props that she hasn't used.
import shading { rgb, vec2 }
import ../game/banks { ground_y }
import ./strokes { Stroke, line, taper }
import ./timber

const canvas = rgb(0.05, 0.3, 0.27)
const lamplight = rgb(2.4, 1.25, 0.35)

pub fn strokes_of(spare_props: Int, time: F32) -> List<Stroke> {
  tent(time) + woodpile(spare_props)
}

// The cloth hangs in folds from the peak, and a lantern flickers through the door.
fn tent(time: F32) -> List<Stroke> {
  peak = vec2(13.5, ground_y - 3.9)
  var parts: List<Stroke> = [line(peak, peak - vec2(0, 0.6), 0.06, timber.pine)]
  for fold in -6..=6 {
    hem = vec2(peak.x + F32(fold) * 0.45, ground_y + 0.2)
    parts.push(taper(peak, hem, 0.06, 0.36, canvas * (1.2 - F32(fold + 6) * 0.06)))
  }

  glow = lamplight * (0.8 + 0.3 * shading.noise(vec2(time * 5, 0)))
  for fold in -1..=1 {
    parts.push(
      taper(peak + vec2(0, 1.2), vec2(peak.x + F32(fold) * 0.45, ground_y + 0.2), 0.02, 0.36, glow)
    )
  }

  parts
}

fn woodpile(count: Int) -> List<Stroke> {
  List.filled_by(count, k => {
    foot = vec2(17.2 + F32(k) * 0.46, ground_y + 0.1)
    line(foot, foot + vec2(-1.7, -2.3), 0.17, timber.pine * (0.6 + 0.4 * shading.random(k)))
  })
}
