import shading { vec2 }

fn first_bank() -> Excavation { Excavation(banks.all[0]) }

fn Excavation.run_for(edit self, seconds: Int) {
  for _ in 0..seconds * ticks_a_second { @tick() }
}

fn Excavation.is_open_at(self, x: F32, y: F32) -> Bool {
  @heap.cells[space.place_near(vec2(x, y))] is :air
}

test "a scoop takes the grains all along its stroke, and no others" {
  var work = first_bank()
  work.scoop(vec2(60, 20), vec2(60, 30))
  expect work.is_open_at(60, 20) and work.is_open_at(60, 25) and work.is_open_at(60, 30)
  expect not work.is_open_at(63, 25) and not work.is_open_at(60, 33)
}

test "pouring all the spoil back restores the weight" {
  var work = first_bank()
  weight = work.heap.weight()
  work.scoop(vec2(60, 20), vec2(60, 30))
  for _ in 0..100 {
    work.pour(vec2(10, 20))
    work.tick()
  }

  work.run_for(2)
  expect work.heap.spoil.is_empty() and not work.is_open_at(10, 31)
  expect work.heap.floor_load() + work.heap.wall_load() == weight
}
