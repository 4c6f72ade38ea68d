import ../game/banks

test "a load is written in whole newtons, or to the nearest tenth of a kilonewton" {
  (load, newtons, kilonewtons) = each(
    (0, "0 N", "0.0 kN"),
    (49, "49 N", "0.0 kN"),
    (50, "50 N", "0.1 kN"),
    (1149, "1,149 N", "1.1 kN"),
    (1150, "1,150 N", "1.2 kN"),
    (6788, "6,788 N", "6.8 kN"),
    (9950, "9,950 N", "10.0 kN"),
    (75_000, "75,000 N", "75.0 kN"),
    (276_314, "276,314 N", "276.3 kN"),
  )

  expect Unit.newtons.write(load) == newtons and Unit.kilonewtons.write(load) == kilonewtons
}

test "what's written in kilonewtons reads back as the load, to within half a tenth" (load: u32) {
  (whole, rest) = Unit.kilonewtons.write(load).cut('.')
  expect rest is some(end) and end.size == 4 and end.ends_with(" kN")
  expect "{whole}{(rest else "").first_bytes(1)}00".to_int() is some(read_back)
    and -50 < read_back - load <= 50
}

fn books_with(floor: Newtons, walls: Newtons, falling: Newtons) -> Books {
  Books { floor, walls, falling, weight: floor + walls + falling }
}

test round_together {
  books_with(276_314, 6286, 0) => books_with(276_300, 6300, 0)
  books_with(1040, 140, 0)     => books_with(1100, 100, 0)
  books_with(1030, 140, 0)     => books_with(1000, 200, 0)
  books_with(1050, 150, 0)     => books_with(1000, 200, 0)
  books_with(1070, 160, 0)     => books_with(1100, 100, 0)
  books_with(1080, 180, 80)    => books_with(1000, 200, 100)
  books_with(1020, 0, 140)     => books_with(1100, 0, 100)
}

// Rounded one by one, these would read 284.3 + 6.6 + 0.0 = 291.0.
test "The Final Exam's books add up in kilonewtons" {
  heap = banks.all[4].lay_down()
  expect Unit.newtons.books(heap) == books_with(284_345, 6645, 0)
  expect Unit.kilonewtons.books(heap) == books_with(284_400, 6600, 0)
}
