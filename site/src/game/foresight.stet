// The student's sums: what would happen if she took one more grain.
import ../rules/heap { Heap }
import ../rules/lattice { Place }

// A grain that she has stopped at, and what would give way without it.
pub data Doubt { grain: Place, weak: List<Place> }

pub fn doubt_about(heap: Heap, grain: Place) -> Doubt? {
  var weak = weak_without(copy heap, grain, 1)
  if weak.is_empty() { return none }

  // It's too late to worry about what's going to give way in any case.
  doomed = first_to_exceed(copy heap, 1)
  weak.retain(place => not doomed.has(place))
  if weak.is_empty() { none } else { Doubt { grain, weak } }
}

// The places that would be the first to bear more than this part of their limits, if a grain were
// dug.
pub fn weak_without(take trial: Heap, grain: Place, strain: F32) -> List<Place> {
  trial.dig([grain])
  first_to_exceed(trial, strain)
}

// She follows a fall to its end, since the grain or prop that goes may be what held a roof up.
fn first_to_exceed(take trial: Heap, strain: F32) -> List<Place> {
  var weak = List<Place>()
  loop {
    for place in 0..trial.cells.size {
      if trial.strain(place) > strain { weak.push(place) }
    }

    if not weak.is_empty() or trial.step().is_empty() { return weak }
  }
}
