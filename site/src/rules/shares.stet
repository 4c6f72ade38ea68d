// How each grain divides its load between its two supports. The firmer support takes more, and
// that alone is what makes chains of force, and makes them arch around a hole.
import shading
import ./cell { Cell }
import ./footing { Footing }
import ./lattice { Place }

pub const whole = 256

// The part of a load that goes to the first support. The rest goes to the second.
pub type Share = Int where 0 <= it <= whole

// The floor's firmness is 1. A roof sags, so it's hardly firm at all.
const roof_firmness = 0.0004
const prop_firmness = 0.6
const wall_firmness = 0.3
const falling_firmness = 0.0001

// Each row is this much firmer than the one it rests on, so a hole is forgotten some way above it.
const recovery = 1.25

pub fn shares_of(cells: [Cell], footings: [Footing]) -> List<Share> {
  claim result.size == footings.size

  var firmness = List.filled(footings.size, 1.0)
  var shares: List<Share> = List.filled(footings.size, whole)
  for place, footing in reverse footings {
    match footing {
      :vacant | :floor => continue
      :wall => firmness[place] = wall_firmness
      :unsupported => firmness[place] = falling_firmness
      :supported(support) if support.stance == :wedged => firmness[place] = roof_firmness
      :supported(support) => {
        first = firmness[support.first] * seating(place)
        second = firmness[support.second] * (1.0 - seating(place))
        shares[place] = (F64(whole) * first / (first + second)).round().to_int_clamped(1, whole - 1)
        firmness[place] = min(
          (first + second) * recovery,
          if cells[place] is :prop(_) { prop_firmness } else { 1.0 },
        )
      }
    }
  }

  shares
}

// No grain sits quite evenly. This is how much of its seat is on its first support, and it's
// usually near one extreme.
fn seating(place: Place) -> F64 {
  tilt = shading.smoothstep(0.25, 0.75, shading.random(place))
  0.03 + 0.94 * F64(tilt)
}
