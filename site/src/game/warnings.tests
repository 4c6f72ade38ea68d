import ../rules/sketches { sketch, spot }

test "she warns of a grain that would leave a roof over its limit, and not one that leaves it at it" {
  // A ledge of 45 grains of gravel is exactly at its limit. A single pillar holds up the far end.
  length = each(45, 46)
  (pillar, stood_at) = (spot(2 * length, 0), spot(2 * length + 4, 0))
  ledge = Heap(sketch([" o".repeat(length), " ".repeat(2 * length) + "o"]))
  expect ledge.is_at_rest()
  expect warning_about(ledge, pillar, stood_at)
    == if length == 45 {
      none
    } else {
      some(Warning { grain: pillar, stood_at, weak: [spot(1, 1)] })
    }
}
