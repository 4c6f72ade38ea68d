// The heap. Other modules can only change one through these methods, so the rules here hold
// whatever they do.
import ./cell { Cell, Grain, Newtons }
import ./collapse { Cause, Slip, copies, has_landed, has_stayed, shakes, unrest }
import ./footing
import ./lattice { Place }
import ./loads { Bearing, weigh }
import ./props
import ./slips { is_slipping, limit_of }

// `spoil` has the grains that have been dug out.
pub type Heap {
  pub readonly cells: List<Cell>,
  pub readonly bearings: List<Bearing>,
  pub readonly spoil: List<Grain> = [],
}
  claim cell.is_framed(@cells) and props.are_upright(@cells)

  // The loads are never out of date.
  claim loads.has_footings_of(@bearings, @cells)
  claim loads.is_handed_down(@bearings, @cells)
  claim loads.only_presses(@bearings, @cells)
  claim loads.is_balanced(@bearings, @cells)

pub fn Heap.new(take cells: List<Cell>) -> Heap {
  proved require cell.is_framed(cells) and props.are_upright(cells)
  claim result.cells == cells and result.spoil.is_empty()

  Heap { bearings: weigh(cells), cells }
}

pub fn Heap.weight(self) -> Newtons { @cells.sum(Cell.weight) }

pub fn Heap.floor_load(self) -> Newtons {
  claim result == @bearings.filter(it => it.footing is :floor).sum(it => it.load)

  @bearings.sum(Bearing.on_floor)
}

pub fn Heap.wall_load(self) -> Newtons {
  claim result == @bearings.filter(it => it.footing is :wall).sum(it => it.load)

  @bearings.sum(Bearing.on_walls)
}

pub fn Heap.falling_load(self) -> Newtons {
  claim result == @bearings.filter(it => it.footing is :unsupported).sum(it => it.load)
  claim @floor_load() + @wall_load() + result == @weight()

  @bearings.sum(Bearing.falling)
}

pub fn Heap.limit(self, place: Place) -> Newtons? {
  claim result == slips.rated_limit(@cells, place)

  limit_of(@cells, place, @bearings[place])
}

// A load as a part of its limit, or 0 where there's no limit.
pub fn Heap.strain(self, place: Place) -> F32 {
  limit = @limit(place) else return 0
  F32(@bearings[place].load) / F32(limit)
}

// The same, except that a grain in a roof is in as much peril as those that it leans on.
pub fn Heap.peril(self, place: Place) -> F32 {
  if @bearings[place].footing is :supported(support) and support.stance == :wedged {
    return max(@strain(place), @peril(support.first))
  }

  @strain(place)
}

spec fn Heap.lacks_support(self, place: Place) -> Bool { footing.lacks_support(@cells, place) }

spec fn Heap.exceeds_limit(self, place: Place) -> Bool {
  slips.rated_limit(@cells, place) is some(limit) and @bearings[place].load > limit
}

spec fn Heap.is_secure(self, place: Place) -> Bool {
  not @lacks_support(place) and not @exceeds_limit(place)
}

// How many props are about to fall for this cause.
pub spec fn Heap.failing_props(self, cause: Cause) -> Int {
  range_list(0, @cells.size).count(place => @is_failing_prop(place, cause))
}

spec fn Heap.is_failing_prop(self, place: Place, cause: Cause) -> Bool {
  @cells.get(place) is some(:prop(_)) and @fails_by(place, cause)
}

spec fn Heap.fails_by(self, place: Place, cause: Cause) -> Bool {
  match cause {
    :unsupported => @lacks_support(place)
    :overloaded => @exceeds_limit(place)
  }
}

spec fn Heap.explains(self, slip: Slip) -> Bool {
  0 <= slip.from < @cells.size
    and slip.content == @cells[slip.from]
    and @fails_by(slip.from, slip.cause)
}

pub fn Heap.is_at_rest(self) -> Bool {
  claim result == (every place in 0..@cells.size { @is_secure(place) })

  // At rest, the loads on the floor and the walls add up exactly to the weight.
  claim if result { @floor_load() + @wall_load() == @weight() }

  for place, bearing in @bearings {
    if is_slipping(@cells, place, bearing) { return false }
  }

  true
}

// Lets everything that's slipping move by one place, and says what did.
pub fn Heap.step(edit self) -> List<Slip> {
  // A collapse loses no grain, and makes none.
  claim every grain: Grain { copies(@cells, grain) == copies(old @cells, grain) }
  claim @spoil == old @spoil and @weight() == old @weight()

  // Nothing slips unless it lacks support or exceeds its limit.
  claim @cells.size == old @cells.size
  claim every place, before in old @cells {
    if before is not :air and (old self).is_secure(place) { has_stayed(before, @cells[place]) }
  }

  // And everything that does is among the slips.
  claim every place in 0..@cells.size {
    (old self).is_secure(place) or result.any(it => it.from == place)
  }

  // Each is reported with its true cause, and a grain ends up one move from where it was.
  claim every slip in result { (old self).explains(slip) and has_landed(@cells, slip) }

  // None is left hanging: a grain only keeps its row if there's no gap beneath it.
  claim every slip in result { collapse.has_dropped_if_able(@cells, slip) }

  // A grain is weakened just when a grain beneath it breaks away.
  claim every place, before in old @cells {
    if before is :grain(_, :packed) and (old self).is_secure(place) {
      (@cells[place] != before) == result.any(it => shakes(it.from, it.content, place))
    }
  }

  // Every prop that falls is gone, and is reported once.
  claim props.count(@cells) == props.count(old @cells) - result.count(it => it.content is :prop(_))
  claim every cause: Cause {
    result.count(it => it.fells_prop(cause)) == (old self).failing_props(cause)
  }

  // Each step of a collapse brings it nearer to its end.
  claim if result.is_empty() {
    identical(self, old self)
  } else {
    unrest(@cells) < unrest(old @cells)
  }

  claim never panics
  claim terminates

  found = @find_slips()
  if found.is_empty() { return found }
  moved = collapse.let_all_go(edit @cells, found)
  @bearings = weigh(@cells)
  moved
}

// Steps until the heap is at rest, which it always comes to.
pub fn Heap.settle(edit self) {
  claim every place in 0..@cells.size { @is_secure(place) }
  claim every grain: Grain { @copies_in_all(grain) == (old self).copies_in_all(grain) }
  claim props.count(@cells) <= props.count(old @cells)
  claim never panics
  claim terminates

  loop {
    decreases unrest(@cells)

    if @step().is_empty() { return }
  }
}

// The lowest come first, so that they make room for those above.
fn Heap.find_slips(self) -> List<Slip> {
  claim every slip in result { @explains(slip) }
  claim every place in 0..@cells.size { @is_secure(place) or result.any(it => it.from == place) }
  claim every cause: Cause {
    result.count(it => it.fells_prop(cause)) == @failing_props(cause)
  }

  claim collapse.is_lowest_first(result)

  var found = List<Slip>()
  for place, bearing in reverse @bearings {
    invariant every slip in found { slip.from >= place }
    invariant every cause: Cause {
      found.count(it => it.fells_prop(cause))
          + range_list(0, place).count(it => @is_failing_prop(it, cause))
        == @failing_props(cause)
    }

    if is_slipping(@cells, place, bearing) {
      cause: Cause = if bearing.footing is :unsupported { :unsupported } else { :overloaded }
      found.push(Slip { from: place, to: place, content: @cells[place], cause })
    }
  }

  found
}

// ## Digging, pouring and propping

pub spec fn Heap.copies_in_all(self, grain: Grain) -> Int {
  copies(@cells, grain) + @spoil.count(it => it == grain)
}

spec fn differs_only_at(after: [Cell], before: [Cell], changed: Place) -> Bool {
  after.size == before.size
    and every place in 0..before.size { place == changed or after[place] == before[place] }
}

// Moves the grains in these places to the spoil.
pub fn Heap.dig(edit self, places: [Place]) {
  claim every grain: Grain { @copies_in_all(grain) == (old self).copies_in_all(grain) }
  claim @cells.size == old @cells.size
  claim every place, before in old @cells {
    @cells[place] == if places.has(place) and before is :grain(_, _) { Cell.air } else { before }
  }

  claim @spoil.starts_with(old @spoil) and props.count(@cells) == props.count(old @cells)

  for place in places {
    :grain(grain, _) = @cells[place] else continue
    @spoil.push(grain)
    @cells[place] = :air
  }

  @bearings = weigh(@cells)
}

// Puts a loose grain from the spoil in a place. It's false if there's none, or no room.
pub fn Heap.pour(edit self, place: Place) -> ignorable Bool {
  claim every grain: Grain { @copies_in_all(grain) == (old self).copies_in_all(grain) }
  claim result == old (@cells[place] is :air and not @spoil.is_empty())
  claim props.count(@cells) == props.count(old @cells)

  // The last grain of the spoil goes in that place, and nothing else moves.
  claim if result {
    differs_only_at(@cells, old @cells, place)
      and @cells[place] is :grain(poured, :loose)
      and @spoil + [poured] == old @spoil
  } else {
    identical(self, old self)
  }

  if @cells[place] is not :air { return false }
  poured = @spoil.pop() else return false
  @cells[place] = :grain(poured, :loose)
  @bearings = weigh(@cells)
  true
}

// Sets a prop from floor to roof through a place. It's false if one won't fit there.
pub fn Heap.set_prop(edit self, through: Place) -> Bool {
  claim every grain: Grain { @copies_in_all(grain) == (old self).copies_in_all(grain) }

  claim props.count(@cells) == props.count(old @cells) + if result { 1 } else { 0 }

  // The prop's head takes a place that was air, and nothing else moves.
  claim result == (props.fit(old @cells, through) is not none) and @spoil == old @spoil
  claim if props.fit(old @cells, through) is some(set) {
    differs_only_at(@cells, old @cells, set.head)
      and old @cells[set.head] is :air
      and @cells[set.head] == :prop(set.base)
  } else {
    identical(self, old self)
  }

  prop = props.fit(@cells, through) else return false
  @cells[prop.head] = :prop(prop.base)
  @bearings = weigh(@cells)
  true
}

pub fn Heap.remove_prop(edit self, head: Place) {
  require @cells[head] is :prop(_)
  claim every grain: Grain { @copies_in_all(grain) == (old self).copies_in_all(grain) }
  claim differs_only_at(@cells, old @cells, head) and @cells[head] is :air and @spoil == old @spoil
  claim props.count(@cells) == props.count(old @cells) - 1

  @cells[head] = :air
  @bearings = weigh(@cells)
}
