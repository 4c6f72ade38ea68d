// Her warning, that taking one more grain would overload something.
//
// When she stops for one, three things begin, and each lasts for a different time:
// - The event `:warned` is that moment, for the sound and the dust.
// - The dig's `warning` is the danger. It stays up if she's sent away, until she next works a grain
//   free, a grain breaks away, or a change to the heap leaves nothing to fear.
// - Her setback `:warned` is why she's standing there. It lasts until she's sent again or a prop
//   reassures her, even if the warning has ended in some other way.
import ../rules/heap { Heap }
import ../rules/lattice { Place }

// A grain that she has stopped at, where she stood then, and what would give way without it.
pub data Warning { grain: Place, stood_at: Place, weak: List<Place> }

pub fn warning_about(heap: Heap, grain: Place, stood_at: Place) -> Warning? {
  var weak = weak_without(copy heap, grain, 1)
  if weak.is_empty() { return none }

  // It's too late to worry about what's going to give way in any case.
  doomed = first_to_exceed(copy heap, 1)
  weak.retain(place => not doomed.has(place))
  if weak.is_empty() { none } else { Warning { grain, stood_at, weak } }
}

// The places that would be the first to bear more than this part of their limits, if a grain were
// dug.
pub fn weak_without(take trial: Heap, grain: Place, strain: F32) -> List<Place> {
  trial.dig([grain])
  first_to_exceed(trial, strain)
}

// She follows a fall to its end, since the grain or prop that goes may be what held a roof up.
fn first_to_exceed(take trial: Heap, strain: F32) -> List<Place> {
  var weak = List<Place>()
  loop {
    for place in 0..trial.cells.size {
      if trial.strain(place) > strain { weak.push(place) }
    }

    if not weak.is_empty() or trial.step().is_empty() { return weak }
  }
}
