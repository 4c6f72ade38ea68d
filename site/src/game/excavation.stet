// One attempt at one bank.
import shading { Vec2, vec2 }
import ../rules/cell { Grain }
import ../rules/heap { Heap }
import ../rules/lattice { Place }
import ../rules/props { Prop }
import ./banks { Bank, Fossil }
import ./warnings { Warning, warning_about }
import ./plans { Plan }
import ./routes { Ground }
import ./space
import ./student { Student }

pub const ticks_a_second = 15

pub const scoop_radius: F32 = 1.5

pub const camp = vec2(21.5, banks.ground_y - 2)

// She has a fossil once her chest is this near to it.
const arms_reach: F32 = 2.4

// Something to be seen and heard.
pub data Event { what: Happening, at: Vec2 }
pub type Happening = dug | broke_away | prop_set | prop_lost | warned | found

pub type Stage = searching | returning | finished

pub type Verdict = marks(percent_standing: Int) | no_marks

// `dug` has every place that a grain has been taken from. A dig is practice once Scoop or Pour has
// moved a grain before its verdict. `revision` goes up with each send and each change to the heap.
pub type Excavation {
  pub readonly bank: Bank,
  pub readonly heap: Heap,
  pub readonly spare_props: Size,
  crushed_props: Size = 0,
  pub readonly student: Student,
  pub readonly stage: Stage = :searching,
  pub readonly verdict: Verdict? = none,
  pub readonly is_practice: Bool = false,
  pub readonly found: List<Fossil> = [],
  dug: Set<Place> = Set(),
  pub readonly warning: Warning? = none,
  pub readonly revision: Int = 0,
  events: List<Event> = [],
}
  // Every prop is standing, in hand or crushed.
  claim props.count(@heap.cells) + @spare_props + @crushed_props == @bank.props

  // She isn't called home, and there's no verdict, while a fossil is still buried.
  claim @stage == :searching or every fossil in @bank.fossils { @found.has(fossil) }

  // The verdict comes when she's home, and is final.
  claim (@verdict is not none) == (@stage == :finished)
  claim every method { old @verdict is none or @verdict == old @verdict }

  // Every dig earns marks but a practice one, and only Scoop and Pour have a say in which it is.
  claim if @verdict is some(given) { (given is :no_marks) == @is_practice }
  claim every method except [scoop, pour] { @is_practice == old @is_practice }

  // While marks are at stake, only her own pick can change the spoil heap.
  claim every method except [tick, dig_with_care, dig] {
    @is_practice or @verdict is not none or @heap.spoil == old @heap.spoil
  }

  // The revision never goes back, and the heap never changes without it.
  claim every method {
    @revision > old @revision or (@revision == old @revision and @heap.cells == old @heap.cells)
  }

pub fn Excavation.new(bank: Bank) -> Excavation {
  claim result.spare_props == bank.props
  claim result.verdict is none and not result.is_practice and result.student.errand is none

  Excavation {
    bank,
    heap: bank.lay_down(),
    spare_props: bank.props,
    student: Student(space.place_near(camp - plans.to_chest)),
  }
}

pub fn Excavation.tick(edit self) {
  // A prop that's undermined goes back to hand, and only one that exceeds its limit is lost.
  claim @spare_props == old @spare_props + (old @heap).failing_props(:unsupported)
  claim @crushed_props == old @crushed_props + (old @heap).failing_props(:overloaded)

  claim has_same_grains(@heap, old @heap)

  // The score forgets nothing that was dug.
  claim every place in old @dug { @dug.has(place) }

  // The verdict never comes in the middle of a collapse.
  claim if @stage == :finished and old @stage != :finished { @heap.is_at_rest() }

  // Its figure is the score at that moment.
  claim if old @verdict is none and @verdict is some(:marks(percent)) {
    percent == @percent_standing()
  }

  // Waiting changes nothing that a forecast rests on.
  claim if (old self).is_calm() {
    identical(@heap, old @heap)
      and @student.place == old @student.place
      and @warning == old @warning
  }

  @let_slip()
  if @student.tick(ground_of(@heap, @bank)) is some(grain) { @dig_with_care(grain) }
  @arrive_if_home()
  @collect()
  @go_home()
}

spec fn has_same_grains(after: Heap, before: Heap) -> Bool {
  every grain: Grain { after.copies_in_all(grain) == before.copies_in_all(grain) }
}

// The score counts the places that have been emptied since `before`, and no other new one.
spec fn Excavation.has_counted_digging(self, before: Excavation) -> Bool {
  every place, content in before.heap.cells {
    is_emptied = content is :grain(_, _) and @heap.cells.get(place) is some(:air)
    @dug.has(place) == (before.dug.has(place) or is_emptied)
  }
}

// It's practice if it was before, or if the heap has changed since then with no verdict given.
spec fn Excavation.has_counted_practice(self, before: Excavation) -> Bool {
  @is_practice
    == (before.is_practice or (before.verdict is none and @heap.cells != before.heap.cells))
}

fn Excavation.note(edit self, what: Happening, place: Place) {
  @events.push(Event { what, at: space.center(place) })
}

// All that has happened since this was last called.
pub fn Excavation.take_events(edit self) -> List<Event> { replace(edit @events, []) }

// ## The ground

fn Excavation.let_slip(edit self) {
  claim has_same_grains(@heap, old @heap)
  claim if (old @heap).is_at_rest() { identical(self, old self) }

  slips = @heap.step()
  if not slips.is_empty() { @revision += 1 }
  @spare_props += slips.count(it => it.fells_prop(:unsupported))
  @crushed_props += slips.count(it => it.fells_prop(:overloaded))
  for slip in slips {
    if slip.content is :grain(_, :packed | :shaken) {
      @note(:broke_away, slip.from)
      @warning = none
    }

    if slip.content is :prop(_) { @note(:prop_lost, slip.from) }
  }

  if not slips.is_empty() and @heap.is_at_rest() { @reconsider() }
}

// Takes out the grains along a stroke, wherever it is.
pub fn Excavation.scoop(edit self, from: Vec2, to: Vec2) {
  claim @spare_props == old @spare_props and has_same_grains(@heap, old @heap)
  claim @has_counted_digging(old self) and @has_counted_practice(old self)

  if @dig(space.places_along(from, to, scoop_radius)) and @verdict is none { @is_practice = true }
  @reconsider()
}

// It's false if none of the places has a grain.
fn Excavation.dig(edit self, places: [Place]) -> ignorable Bool {
  claim result == (@heap.cells != old @heap.cells)
  claim @has_counted_digging(old self) and has_same_grains(@heap, old @heap)
  claim every place: Place {
    @dug.has(place)
      == ((old @dug).has(place) or (places.has(place) and (old @heap).cells[place] is :grain(_, _)))
  }

  grains = places.filter(place => @heap.cells[place] is :grain(_, _))
  for place in grains {
    @dug.add(place)
    @note(:dug, place)
  }

  if grains.is_empty() { return false }
  @heap.dig(grains)
  @revision += 1
  true
}

// Lets a few grains of spoil fall from a point.
pub fn Excavation.pour(edit self, at: Vec2) {
  claim @spare_props == old @spare_props and has_same_grains(@heap, old @heap)
  claim @dug == old @dug and @has_counted_practice(old self)

  for place in space.places_along(at, at, 0.8) {
    invariant @has_counted_practice(old self)
    invariant every other, content in old @heap.cells {
      content is :air or @heap.cells[other] == content
    }

    if not @heap.pour(place) { continue }
    @revision += 1
    if @verdict is none { @is_practice = true }
  }

  @reconsider()
}

// How much of what was dug is still open, rounded down.
pub fn Excavation.percent_standing(self) -> Int {
  spec filled = @dug.count(place => @heap.cells.get(place) is some(:grain(_, _)))
  claim 0 <= result <= 100 and (result == 100) == (filled == 0)
  claim @dug.is_empty() or result == 100 * (@dug.size - filled) / @dug.size

  if @dug.is_empty() { return 100 }
  100 * @dug.count(place => @heap.cells[place] is not :grain(_, _)) / @dug.size
}

// ## The student

fn ground_of(heap: Heap, bank: Bank) -> Ground {
  Ground { cells: heap.cells, bank_height: bank.height }
}

pub fn Excavation.send_student(edit self, goal: Vec2) {
  claim identical(@student.errand, some(goal)) and @revision > old @revision

  @student.send(ground_of(@heap, @bank), goal)
  @revision += 1
}

// What she would do if she were sent there.
pub fn Excavation.plan_for(self, goal: Vec2) -> Plan {
  plans.make(ground_of(@heap, @bank), @student.place, goal)
}

// She keeps her errand, and her reason if she had already stopped.
pub fn Excavation.halt_student(edit self) {
  @student.stop(@student.setback)
  @arrive_if_home()
}

pub fn Excavation.is_student_still(self) -> Bool {
  @student.is_standing_still(ground_of(@heap, @bank))
}

pub fn Excavation.can_go_on(self) -> Bool { @student.errand is not none and @is_student_still() }

// Nothing will move until somebody does something.
pub fn Excavation.is_calm(self) -> Bool { @is_student_still() and @heap.is_at_rest() }

// Sends her on her errand again.
pub fn Excavation.go_on(edit self) {
  @send_student(@student.errand else panic("she can only go on with an errand"))
}

// She stops with a warning if taking a grain would overload something. If she's sent at the same
// grain again, she takes it.
fn Excavation.dig_with_care(edit self, grain: Place) {
  claim @has_counted_digging(old self) and has_same_grains(@heap, old @heap)

  @warning = if @warning?.grain == grain {
    none
  } else {
    warning_about(@heap, grain, @student.place)
  }

  if @warning is none {
    @dig([grain])
    return
  }

  @student.stop(:warned)
  @note(:warned, grain)
}

// Whatever changes the heap may end her warning, or move it.
fn Excavation.reconsider(edit self) {
  if @warning is some(given) { @warning = warning_about(@heap, given.grain, given.stood_at) }
}

// ## The fossils

pub fn Excavation.buried_fossils(self) -> List<Fossil> {
  @bank.fossils.filter(it => not @found.has(it))
}

fn Excavation.collect(edit self) {
  reached = @buried_fossils().first_where(it => (it.at - @student.chest()).length() < arms_reach)
    else return
  @found.push(reached)
  @note(:found, space.place_near(reached.at))
}

// If she's stopped this near to the end of her way home, she has arrived.
fn Excavation.arrive_if_home(edit self) {
  is_homeward = @stage == :returning and @student.errand is some(goal) and is_in_camp(goal)
  if is_homeward and @student.plan is none and is_in_camp(@student.chest()) { @student.arrive() }
}

fn Excavation.go_home(edit self) {
  if @stage == :searching and @buried_fossils().is_empty() {
    @stage = :returning
    @send_student(camp)
  }

  is_home = is_in_camp(@student.chest()) and @student.plan is none
  if @stage == :returning and is_home and @heap.is_at_rest() {
    @verdict = if @is_practice { Verdict.no_marks } else { Verdict.marks(@percent_standing()) }
    @stage = :finished
  }
}

fn is_in_camp(point: Vec2) -> Bool { (point - camp).length() < 4 }

// ## The props

// The standing prop at a point.
pub fn Excavation.prop_at(self, at: Vec2) -> Prop? {
  props.standing(@heap.cells)
    .first_where(it => space.distance_to_line(at, space.center(it.head), space.center(it.base)) < 1)
}

// The nearest prop that stands or would fit, so that a click means the same one before and after
// it's set. People aim at the roof itself as often as under it.
fn Excavation.prop_near(self, at: Vec2) -> Prop? {
  standing = props.standing(@heap.cells)
  for place in space.places_along(at, at, 2.5).sorted_by(it => space.distance(it, at)) {
    if standing.first_where(it => it.passes_through(place)) is some(prop) { return prop }
    if props.fit(@heap.cells, place) is some(prop) and prop.passes_through(place) { return prop }
  }

  none
}

pub fn Excavation.prop_to_set(self, at: Vec2) -> Prop? {
  prop = try @prop_near(at)
  if @spare_props > 0 and @heap.cells[prop.head] is :air { prop } else { none }
}

pub fn Excavation.prop_to_take(self, at: Vec2) -> Prop? {
  prop = try (@prop_at(at) else @prop_near(at))
  if @heap.cells[prop.head] is :prop(_) { prop } else { none }
}

pub fn Excavation.set_prop(edit self, at: Vec2) -> Bool {
  claim @spare_props == old @spare_props - if result { 1 } else { 0 }
  claim @crushed_props == old @crushed_props and has_same_grains(@heap, old @heap)

  @put_up(@prop_to_set(at) else return false)
  true
}

// Sets this very prop, which a click might not be able to single out.
pub fn Excavation.put_up(edit self, prop: Prop) {
  require @spare_props > 0
  claim @spare_props == old @spare_props - 1
  claim @crushed_props == old @crushed_props and has_same_grains(@heap, old @heap)

  if not @heap.set_prop(prop.base) { panic("a prop that fits must fit through its own base") }
  @spare_props -= 1
  @revision += 1
  @note(:prop_set, prop.base)
  @reconsider()
  if @warning is none and @student.setback == :warned { @student.reassure() }
}

pub fn Excavation.take_prop(edit self, at: Vec2) -> Bool {
  claim @spare_props == old @spare_props + if result { 1 } else { 0 }
  claim @crushed_props == old @crushed_props and has_same_grains(@heap, old @heap)

  @take_down(@prop_to_take(at) else return false)
  true
}

pub fn Excavation.take_down(edit self, prop: Prop) {
  claim @spare_props == old @spare_props + 1
  claim @crushed_props == old @crushed_props and has_same_grains(@heap, old @heap)

  @heap.remove_prop(prop.head)
  @spare_props += 1
  @revision += 1
  @reconsider()
}
