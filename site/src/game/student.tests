import random
import ../rules/cell { Grain }
import ../rules/lattice { column_of, place_at, row_of }
import ./excavation

// Slabs of gravel that hang wherever they're put make ledges, overhangs and sealed rooms of every
// size, facing both ways. They're both inside the bank's outline and out in the open.
data Crags { cells: List<Cell>, bank_height: F32 }

fn draw_crags(edit chance: random.Rng) -> Crags {
  var cells = cell.framed(it => if row_of(it) < 38 { Cell.air } else { gravel(it) })
  for _ in 0..chance.below(30) {
    (left, top) = (chance.below(lattice.width), chance.below(lattice.floor_row))
    (right, bottom) = (left + chance.below(20), top + chance.below(16))
    is_hollow = chance.below(3) == 0
    for row in top..=bottom {
      for column in left..=min(right, lattice.width - 1) {
        place = place_at(column, row)
        if lattice.is_inside(place) {
          cells[place] = if is_hollow { :air } else { gravel(place) }
        }
      }
    }
  }

  Crags { cells, bank_height: F32(chance.below(32)) }
}

fn gravel(place: Place) -> Cell { :grain(Grain { id: place, soil: :gravel }, :packed) }

fn Crags.ground(self) -> Ground { Ground { cells: @cells, bank_height: @bank_height } }

fn Crags.fits_her(self, feet: Place) -> Bool {
  lattice.is_inside(feet)
    and [0, 1, 2, 3].all(up => @cells.get(raised(feet, up)) is not some(:grain(_, _)))
}

// All that's joined to a place by gaps that she fits through, whatever there is to hold on to.
fn Crags.open_from(self, start: Place) -> Set<Place> {
  var reached = Set.of([start]), waiting: List<Place> = [start]
  while waiting.pop() is some(from) {
    for to in lattice.neighbors(from) {
      if reached.has(to) or not @fits_her(to) { continue }
      reached.add(to)
      waiting.push(to)
    }
  }

  reached
}

fn every_place() -> List<Place> { List.filled_by(lattice.place_count, it => it) }

// The places where she could stand on a grain.
fn Crags.ledges(self) -> List<Place> {
  every_place().filter(it => {
    @fits_her(it) and lattice.Side.all.any(side => @cells[lattice.below(it, side)] is :grain(_, _))
  })
}

fn draw_place(edit chance: random.Rng, places: [Place]) -> Place {
  places[chance.below(places.size)]
}

// She can be left on a ladder anywhere, if what it hung from has since gone.
fn Crags.draw_climber(self, edit chance: random.Rng) -> Student {
  rung = draw_place(edit chance, every_place().filter(it => @fits_her(it)))
  Student { ..Student(rung), ladders: Set.of([rung]) }
}

// One tick, in which she may take a single step, and never into a grain. It's true if she dug.
fn Crags.tick(edit self, edit her: Student) -> Bool {
  before = her.place
  freed = her.tick(@ground())
  expect her.place == before or lattice.neighbors(before).has(her.place)
  expect @fits_her(her.place)
  if freed is some(grain) { @cells[grain] = :air }
  freed is not none
}

test "wherever the way is open she gets there and digs nothing, by a click or a drag" (
  seed: u64,
  is_dragged: Bool,
) {
  set_time_limit(5m)
  var chance = random.new(seed)
  var crags = draw_crags(edit chance)
  var her = Student(draw_place(edit chance, crags.ledges()))
  open = crags.open_from(her.place)
  end = draw_place(edit chance, crags.ledges().filter(it => open.has(it)))
  for tick in 0..1000 {
    is_sent = tick == 0 or (is_dragged and tick % 5 == 0 and her.plan is not none)
    if is_sent { her.send(crags.ground(), chest_at(end)) }
    expect not crags.tick(edit her)
  }

  expect her.place == end and her.plan is none
}

test "shut inside an overhang, she digs out into the open air and comes down" {
  var crags = Crags {
    cells: cell.framed(place => {
      is_rock = column_of(place) is 40..=50 and row_of(place) is 20..=29
      is_room = column_of(place) is 43..=47 and row_of(place) is 22..=27
      if row_of(place) >= 38 or (is_rock and not is_room) { gravel(place) } else { Cell.air }
    }),
    bank_height: 0,
  }

  var her = Student(place_at(45, 27))
  end = place_at(each(5, 85), 37)
  her.send(crags.ground(), chest_at(end))
  for _ in 0..200 { _ = crags.tick(edit her) }
  expect her.place == end

  // Once she's out she goes straight down, and doesn't follow her cut across the sky.
  columns = Set.of(her.ladders.filter(it => row_of(it) is 31..=35).map(column_of))
  expect columns.size == 1
}

test "left on a ladder with nothing around it, she comes down and digs nothing" (seed: u64) {
  set_time_limit(5m)
  var chance = random.new(seed)
  var crags = draw_crags(edit chance)
  var her = crags.draw_climber(edit chance)
  open = crags.open_from(her.place)
  ends = crags.ledges().filter(it => open.has(it))
  if ends.is_empty() { return }
  end = draw_place(edit chance, ends)
  her.send(crags.ground(), chest_at(end))
  for _ in 0..1000 { expect not crags.tick(edit her) }
  expect her.place == end and her.plan is none
}

test "from anywhere at all, she gets to the camp or into the bank, digging if she must" (
  seed: u64,
  is_going_home: Bool,
) {
  set_time_limit(5m)
  var chance = random.new(seed)
  var crags = draw_crags(edit chance)
  var her = crags.draw_climber(edit chance)
  in_bank = every_place().filter(it => lattice.is_inside(it) and crags.ground().is_in_cut(it))
  goal = if is_going_home { excavation.camp } else { chest_at(draw_place(edit chance, in_bank)) }
  her.send(crags.ground(), goal)
  for _ in 0..3000 {
    if her.plan is not none { _ = crags.tick(edit her) }
  }

  expect her.plan is none and (her.chest() - goal).length() < 2
}

test "ironstone takes her twice as long as other packed soil, and rubble half as long" {
  (soil, bond, ticks) = each(
    (cell.Soil.ironstone, cell.Bond.packed, 4),
    (cell.Soil.clay, cell.Bond.shaken, 2),
    (cell.Soil.ironstone, cell.Bond.loose, 1),
  )
  cells = cell.framed(it => Cell.grain(Grain { id: it, soil }, bond))
  ground = Ground { cells, bank_height: 30 }
  var her = Student(place_at(45, 30))
  her.send(ground, chest_at(place_at(55, 30)))
  for _ in 1..ticks { expect her.tick(ground) is none }
  expect her.tick(ground) is not none
}
