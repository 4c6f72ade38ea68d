// How the excavation is going, in words.
import widgets/floating { Panel, Placement }
import ../game/excavation { Excavation, Verdict }
import ../game/forecast { Forecast, Trip }
import ../game/hint
import ../picture/seats
import ../rules/heap { Heap }
import ../rules/lattice { Place }
import ./session
import ./stage
import ./sums
import ./units { Unit }

pub view Progress() {
  <dl class="progress" aria-label="Progress">
    <div><dt>"Bank"</dt><dd>{session.work.bank.name}</dd></div>
    <div>
      <dt>"Fossils"</dt><dd>"{session.work.found.size} of {session.work.bank.fossils.size}"</dd>
    </div>
    <div>
      <dt>"Tunnel"</dt>
      <dd>"{session.work.percent_standing()}% standing"</dd>
      if session.work.is_practice { <dd class="practice">"Practice"</dd> }
    </div>
  </dl>
}

// The callout keeps this many pixels from a pointer, to leave the roof in sight, and more from a
// finger.
const pointer_gap = 32
const finger_gap = 56

live reading: Text? = if stage.pointed is some(at) {
  describe(session.work.heap, session.work.prop_at(at)?.head else seats.nearest(at), session.unit)
} else {
  none
}

// What's under the pointer and what a click would do, shown beside it.
pub view Callout() {
  if @reading is not none or sums.pointed is not none {
    <Panel
      id="callout"
      anchor={:point(F64(stage.hovered_pixel.x), F64(stage.hovered_pixel.y))}
      placement={Placement {
        side: :top,
        align: :center,
        gap: if stage.pointer_kind == :finger { finger_gap } else { pointer_gap },
      }}
    >
      if @reading is some(text) { <p class="reading">{text}</p> }
      if sums.pointed is some(foretold) {
        <p class="forecast">{foretell(foretold, session.unit)}</p>
      }
    </Panel>
  }
}

// It's always there, so that a screen reader hears it change.
pub view HintNote() {
  <p class="hint-note" role="status">
    match sums.hinting {
      :unasked => ""
      :thinking => "She's doing the sums…"
      :chalked(best) => "{foretell(:bears(best.load, :trip(best.trip)), session.unit)}"
      :no_prop => "No one prop would end her warning."
    }
  </p>
}

fn describe(heap: Heap, place: Place, unit: Unit) -> Text? {
  name = match heap.cells[place] {
    :grain(grain, bond) => "{bond.name} {grain.soil.name}"
    :prop(_) => "prop"
    else => return none
  }

  limit = if heap.limit(place) is some(most) { ", and its limit is {unit.write(most)}" } else { "" }

  "This {name} bears {unit.write(heap.bearings[place].load)}{limit}."
}

fn foretell(foretold: Forecast, unit: Unit) -> Text {
  match foretold {
    :nothing_falls => "Without it, nothing would fall."
    :leaves(percent) => "Without it, {percent}% of the tunnel would be left standing."
    :bears(load, outlook) => "A prop here would bear {unit.write(load)}" + match outlook {
      :gives_way => ", and something would give way."
      :no_errand => "."
      :still_warned => ". It wouldn't end her warning."
      :trip(trip) => ". {tell_of(trip)}"
    }
  }
}

fn tell_of(trip: Trip) -> Text {
  grains = if trip.grains == 0 {
    "no more grains"
  } else {
    trip.grains.with_noun("more grain", "more grains")
  }

  ending = if trip.gets_there { "get there" } else { "stop again" }
  "She'd dig {grains} and {ending}."
}

// ## The advice

type Topic =
  | verdict(Verdict)
  | buried
  | cut_off
  | call_home
  | warning
  | lapsed_warning
  | first_click
  | bank_tip

// It gives any verdict, then the most pressing topic, and then any warning that's still unsaid.
pub fn advice(work: Excavation) -> Text {
  // While a warning is up, the advice says so.
  claim work.warning is none
    or result.contains("One more grain will bring it down")
    or result.ends_with("Her warning still stands: one more grain will bring it down.")

  topic = most_pressing_topic(work)
  var said = words_for_topic(topic, work)
  if work.verdict is some(verdict) and topic is not :verdict(_) {
    said = "{words_for_verdict(verdict)} {said}"
  }

  if work.warning is none or topic is :warning { return said }
  "{said} Her warning still stands: one more grain will bring it down."
}

// Neither the verdict nor the call home hides why she has stopped short.
fn most_pressing_topic(work: Excavation) -> Topic {
  setback = work.student.setback
  if work.verdict is some(verdict) and setback is none { return :verdict(verdict) }
  if work.student.activity == :buried { return :buried }
  if setback == :cut_off { return :cut_off }
  if work.stage == :returning and setback is none { return :call_home }
  if work.warning is not none { return :warning }
  if setback == :warned { return :lapsed_warning }
  if work.heap.spoil.is_empty() { :first_click } else { :bank_tip }
}

fn words_for_topic(topic: Topic, work: Excavation) -> Text {
  match topic {
    :verdict(verdict) => words_for_verdict(verdict)
    :buried => "She's buried! Dig her out, or undo."
    :cut_off => "Falling grains have cut her off. Send her again, and she'll dig through."
    :call_home => "That's every fossil. Now bring her back to camp."
    :warning => words_for_warning(work)
    :lapsed_warning => "She stopped for fear of the roof. Send her again."
    :first_click => "Click a fossil, and the student will dig toward it."
    :bank_tip => work.bank.advice
  }
}

fn words_for_warning(work: Excavation) -> Text {
  danger = "One more grain will bring it down"
  if work.spare_props == 0 {
    return "{danger}, and no props are left. Move one, or risk it."
  }

  if hint.is_offered(work) { return "{danger}. Try a prop behind her, or ask for a hint." }
  "{danger}. Set a prop before you send her back."
}

fn words_for_verdict(verdict: Verdict) -> Text {
  match verdict {
    :marks(percent) => "She came home with {percent}% of the tunnel standing. {remark(percent)}"
    :no_marks => "Every fossil is home. Scoop or Pour was used, so this dig earns no marks."
  }
}

table remark(percent_standing: Int) -> Str {
  95..=100 => "Full marks!"
  70..=94  => "Some of the roof came down."
  else     => "It was a ruin."
}
