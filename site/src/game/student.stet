// The student. She weighs nothing and holds nothing up, so only her digging affects the heap.
import shading { Vec2 }
import ../rules/cell { Cell }
import ../rules/footing
import ../rules/lattice { Place, raised }
import ./plans { Cut, Plan }
import ./routes { Ground }
import ./space

pub type Activity = resting | walking | digging | buried

// Why she has stopped short of her goal.
pub type Setback = warned | cut_off

// `errand` is the point that she was last sent to, until she gets there. `setback` lasts until
// she's sent again or reassured. `effort` counts the ticks that she has spent on one grain.
pub type Student {
  pub readonly place: Place,
  pub readonly activity: Activity = :resting,
  pub readonly errand: Vec2? = none,
  pub readonly plan: Plan? = none,
  pub readonly setback: Setback? = none,
  pub readonly ladders: Set<Place> = Set(),
  previous: Place,
  effort: Int = 0,
}

pub fn Student.new(place: Place) -> Student { Student { place, previous: place } }

pub fn chest_at(feet: Place) -> Vec2 { space.center(feet) + plans.to_chest }

pub fn Student.chest(self) -> Vec2 { chest_at(@place) }

pub fn Student.send(edit self, ground: Ground, goal: Vec2) {
  (@errand, @plan, @setback) = (goal, plans.make(ground, @place, goal), none)
}

pub fn Student.stop(edit self, setback: Setback?) { (@plan, @setback) = (none, setback) }

pub fn Student.arrive(edit self) { (@errand, @plan, @setback) = (none, none, none) }

pub fn Student.reassure(edit self) { @setback = none }

// Returns the place of a grain that she has worked free, if there is one.
pub fn Student.tick(edit self, ground: Ground) -> Place? {
  claim if (old self).is_standing_still(ground) {
    result is none and identical(self, Student { ..old self, activity: @activity })
  }

  @activity = :resting
  if not ground.has_room(@place) { return @struggle(ground) }
  if @is_falling(ground) {
    @shift(ground, raised(@place, -1))
    return none
  }

  plan = try @plan
  if plan.steps.last() is some(next) {
    @walk(ground, next)
  } else if plan.cut is some(cut) {
    return @tunnel(ground, cut)
  } else {
    @arrive()
  }

  none
}

// She isn't on her way anywhere, and isn't about to drop or scramble clear.
pub fn Student.is_standing_still(self, ground: Ground) -> Bool {
  if @plan is not none { return false }
  if ground.has_room(@place) { not @is_falling(ground) } else { @way_clear(ground) is none }
}

fn Student.is_falling(self, ground: Ground) -> Bool {
  if @ladders.has(@place) { return false }
  if @plan is none {
    footing.is_over_air(ground.cells, @place)
  } else {
    not ground.has_foothold(@place)
  }
}

fn Student.way_clear(self, ground: Ground) -> Place? {
  nearby = lattice.neighbors(@place)[..] + [raised(@place, 2), raised(@place, 3)]
  nearby.first_where(it => ground.has_room(it))
}

// She scrambles on top of fallen grains if she can. Otherwise she waits to be told to dig.
fn Student.struggle(edit self, ground: Ground) -> Place? {
  if @way_clear(ground) is some(clear) {
    @shift(ground, clear)
    return none
  }

  @activity = :buried
  if @plan is none { return none }
  @work_at(ground, try plans.obstacle(ground, @place))
}

// Moves her somewhere that wasn't in her plan, which then needs making again.
fn Student.shift(edit self, ground: Ground, to: Place) {
  @place = to
  @plan = @fresh_plan(ground)
}

fn Student.fresh_plan(self, ground: Ground) -> Plan? { plans.make(ground, @place, try @plan?.goal) }

fn Student.walk(edit self, ground: Ground, next: Place) {
  if not ground.has_room(next) { return @go_around(ground) }
  if edit @plan is some(plan) { _ = plan.steps.pop() }
  @step_to(ground, next)
}

// Grains have fallen in her way. She won't take on more digging than she was sent to do.
fn Student.go_around(edit self, ground: Ground) {
  if @plan is some(plan)
      and @fresh_plan(ground) is some(detour)
      and detour.cut_length() <= plan.cut_length() {
    @plan = detour
  } else {
    @stop(:cut_off)
  }
}

fn Student.step_to(edit self, ground: Ground, next: Place) {
  is_vertical =
    next != @previous and lattice.halves_across(next) == lattice.halves_across(@previous)
  if is_vertical or not ground.has_foothold(next) { @ladders.add(next) }
  (@previous, @place, @activity) = (@place, next, :walking)
}

fn Student.tunnel(edit self, ground: Ground, cut: Cut) -> Place? {
  next = cut.step_from(@place) else {
    @arrive()
    return none
  }

  // Where her cut comes out in midair, she only bridges the gap if there's no better way.
  if not ground.can_hold_her(next)
      and @fresh_plan(ground) is some(detour)
      and detour.cut_length() < space.distance(@place, space.center(cut.to)) {
    @plan = detour
    return none
  }

  if plans.obstacle(ground, next) is some(grain) { return @work_at(ground, grain) }
  @step_to(ground, next)
  none
}

fn Student.work_at(edit self, ground: Ground, grain: Place) -> Place? {
  @activity = :digging
  @effort += 1
  if @effort < ticks_to_free(ground.cells[grain]) { return none }
  @effort = 0
  grain
}

fn ticks_to_free(content: Cell) -> Int {
  match content {
    :grain(_, :loose) => 1
    :grain(grain, _) if grain.soil == :ironstone => 4
    else => 2
  }
}
