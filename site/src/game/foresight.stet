// The student's sums: what would happen if she took one more grain.
import ../rules/heap { Heap }
import ../rules/lattice { Place }

// A grain that she has stopped at, and what would give way without it.
pub data Doubt { grain: Place, weak: List<Place> }

pub fn doubt_about(heap: Heap, grain: Place) -> Doubt? {
  // It's too late to worry about what's already giving way.
  weak = weak_without(copy heap, grain, 1).filter(place => heap.strain(place) <= 1)
  if weak.is_empty() { none } else { Doubt { grain, weak } }
}

// The places that would bear more than this part of their limits, if a grain were dug.
pub fn weak_without(take trial: Heap, grain: Place, strain: F32) -> List<Place> {
  trial.dig([grain])
  var weak = List<Place>()
  for place in 0..trial.cells.size {
    if trial.strain(place) > strain { weak.push(place) }
  }

  weak
}
