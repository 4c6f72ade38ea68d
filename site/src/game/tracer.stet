// Where one grain's weight goes.
import ../rules/heap { Heap }
import ../rules/lattice { Place }

// `part` is how much of that weight passes this way, from 0 to 1.
pub data Flow { from: Place, to: Place, part: F32 }

const least_part: F32 = 0.002

pub fn follow(heap: Heap, start: Place) -> List<Flow> {
  var flows = List<Flow>(), waiting = Map<Place, F32>()
  waiting[start] = 1

  // Taking the highest place first lets the paths that meet again go on as one.
  while waiting.keys().min() is some(from) {
    part = waiting[from]
    _ = waiting.swap_remove(from)
    for flow in onward(heap, from, part) {
      if flow.part < least_part { continue }
      waiting.get_or_insert(flow.to, 0) += flow.part
      flows.push(flow)
    }
  }

  flows
}

fn onward(heap: Heap, from: Place, part: F32) -> List<Flow> {
  bearing = heap.bearings[from]
  :supported(support) = bearing.footing else return []
  scale = part / F32(max(bearing.load, 1))
  [
    Flow { from, to: support.first, part: F32(bearing.to_first) * scale },
    Flow { from, to: support.second, part: F32(bearing.to_second) * scale },
  ]
}
