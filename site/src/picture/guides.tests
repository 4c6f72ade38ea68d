import random
import shading { vec2 }
import ../game/banks
import ./pebbles { Pebbles }

test "anywhere in or around any bank, the dye starts at the pebble that's drawn nearest" (
  seed: u64,
) {
  set_time_limit(5m)
  var chance = random.new(seed)
  heap = banks.all[chance.below(banks.all.size)].lay_down()
  var pebbles = Pebbles(heap)
  pebbles.follow(heap, seats.all(), 1)
  drawn = pebbles.in_heap(heap).map(it => it.at)
  for _ in 0..20 {
    (across, down) = chance.float32_pair()
    at = vec2(across * 110 - 10, down * 70 - 5)
    is_empty = heap.cells[seats.nearest_of_all(at)] is :air
    expect traced(heap, at).first()?.from
      == if is_empty { none } else { drawn.min_by(it => (it - at).length()) }
  }
}
