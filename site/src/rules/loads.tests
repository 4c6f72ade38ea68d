import ./lattice
import ./sketches { sketch, spot, tunneled }

test "a grain divides its weight between the two beneath it" {
  bearings = weigh(sketch([" . o", ". o o"]))
  (left, right) = (bearings[spot(2, 0)].load, bearings[spot(4, 0)].load)
  expect left > 100 and right > 100 and left + right == 300
  expect bearings.sum(Bearing.on_floor) == 300
}

test "in a whole heap, each of a grain's two supports takes a part, and neither side is favored" {
  divided = weigh(tunneled(each(15, 45), 10))
    .filter(it => it.footing is :supported(support) and support.stance == :cradled)

  // Below this load, the smallest share rounds down to nothing.
  expect divided.all(it => it.load < shares.whole or (it.to_first > 0 and it.to_second > 0))
  expect 100 * divided.count(it => it.to_first > it.to_second) / divided.size is 45..=55
}

test "a roof's load builds up toward its ends" {
  bearings = weigh(sketch([" . o o o o o o", ". o . . . . . o"]))
  expect [3, 5, 7, 9, 11, 13].map(x => bearings[spot(x, 1)].load) == [300, 200, 100, 100, 200, 300]
}

test "a wall bears what hangs from it, and nothing bears what's falling" {
  bearings = weigh(sketch([" o o . s", ". . . . ."]))
  expect bearings.sum(Bearing.on_walls) == 200
  expect bearings.sum(Bearing.falling) == 80
  expect bearings.sum(Bearing.on_floor) == 0
}

fn load_along(bearings: [Bearing], row: Int, from: Int, to: Int) -> Newtons {
  bearings[lattice.place_at(from, row)..lattice.place_at(to, row)].sum(it => it.load)
}

test "the load arches around a hole, sparing its roof and its floor" {
  from = each(15, 30, 45, 60)
  (whole, dug) = (weigh(tunneled(0, 0)), weigh(tunneled(from, 10)))
  expect load_along(dug, 33, from + 3, from + 7) * 2 < load_along(whole, 33, from + 3, from + 7)
  expect load_along(dug, 42, from + 3, from + 7) * 5 < load_along(whole, 42, from + 3, from + 7)
  expect load_along(dug, 36, from - 4, from) > load_along(whole, 36, from - 4, from)
  expect load_along(dug, 36, from + 10, from + 14) > load_along(whole, 36, from + 10, from + 14)
}

test "the load gathers into chains, so a fifth of the grains in a row bear half of it" {
  row = weigh(tunneled(0, 0))[lattice.place_at(1, 40)..lattice.place_at(90, 40)]
    .map(it => it.load)
    .sorted()
  expect row[row.size * 4 / 5..].sum() * 2 > row.sum()
}
