// How each grain divides its load between its two supports. The firmer support takes more, and
// that alone is what makes chains of force, and makes them arch around a hole.
import shading
import ./footing { Footing }
import ./lattice { Place }

pub const whole = 256

// The part of a load that goes to the first support. The rest goes to the second.
pub type Share = Int where 0 <= it <= whole

// Ordinary ground has a firmness of 1. A roof sags, as does whatever rests only on a roof. The
// grains around that slack patch are pressed together into an arch, which is firmer than anything.
const sagging = 0.05
const arched = 4.0

// How much of an arch's extra firmness is still felt a row higher.
const memory = 0.9

pub fn shares_of(footings: [Footing]) -> List<Share> {
  proved require every footing in footings {
    if footing is :supported(it) {
      0 <= it.first < footings.size and 0 <= it.second < footings.size
    }
  }

  claim result.size == footings.size
  claim never panics
  claim terminates

  var firmness = List.filled(footings.size, 1.0)
  var shares: List<Share> = List.filled(footings.size, whole)
  for place, footing in reverse footings {
    match footing {
      :vacant | :floor | :wall => continue
      :supported(support) if support.stance != :wedged => {
        (first, second) = (firmness[support.first], firmness[support.second])
        shares[place] = divide(first, second, seating(place))
        firmness[place] = firmness_on(first, second)
      }
      else => firmness[place] = sagging
    }
  }

  shares
}

fn firmness_on(first: F64, second: F64) -> F64 {
  if max(first, second) <= sagging { return sagging }
  if min(first, second) <= sagging { return arched }
  1.0 + ((first + second) / 2.0 - 1.0) * memory
}

// Firmness is cubed, so that it outweighs a grain's seating wherever a hole is near.
fn divide(first_firmness: F64, second_firmness: F64, seat: F64) -> Share {
  first = first_firmness.powi(3) * seat
  second = second_firmness.powi(3) * (1.0 - seat)
  (F64(whole) * first / (first + second)).round().to_int_clamped(1, whole - 1)
}

// No grain sits quite evenly. This is how much of its seat is on its first support, and it's
// usually near one extreme.
fn seating(place: Place) -> F64 {
  tilt = shading.smoothstep(0.25, 0.75, shading.random(place))
  0.03 + 0.94 * F64(tilt)
}
