import ../rules/sketches

test "a bank stands by itself, with its fossils buried and its camp clear" {
  bank = all[each(0..all.size)]
  laid = bank.lay_down()
  expect laid.cells.all(
    it => it is not :grain(grain, bond) or grain.soil == :sand or bond == :packed
  )
  expect bank.fossils.all(it => laid.cells[space.place_near(it.at)] is :grain(_, _))
  expect laid.cells[space.place_near(vec2(15, ground_y - 0.5))] is :air
  expect laid.cells[space.place_near(vec2(15, ground_y + 0.5))] is :grain(_, _)
}

test "no two grains of a bank are alike, so none can be swapped for another unseen" {
  found = sketches.ids(all[each(0..all.size)].lay_down())
  expect Set.of(found).size == found.size
}

expect all.map(it => after(it)) == all[1..] + all[..1]
