// What moving a prop would lead to. Each answer comes from playing a copy of the dig by the game's
// own rules, which leave nothing to chance.
import shading { Vec2 }
import ../rules/cell { Newtons }
import ../rules/props { Prop }
import ./excavation { Excavation }

pub type Move = set(Prop) | take_back(Prop)

pub type Forecast = bears(load: Newtons, outlook: Outlook) | nothing_falls | leaves(percent: Int)

// What follows from setting a prop. A trip is what Go on would then do.
pub type Outlook = gives_way | no_errand | still_warned | trip(Trip)
pub data Trip { gets_there: Bool, grains: Int }

// What a click with Prop would do, if that can be forecast just now.
pub fn move_at(work: Excavation, at: Vec2) -> Move? {
  if not work.is_calm() { return none }
  if work.prop_to_take(at) is some(prop) {
    Move.take_back(prop)
  } else {
    Move.set(try work.prop_to_set(at))
  }
}

pub fn of(work: Excavation, move: Move) -> Forecast {
  match move {
    :set(prop) => of_setting(work, prop)
    :take_back(prop) => of_taking_back(work, prop)
  }
}

fn of_setting(take trial: Excavation, prop: Prop) -> Forecast {
  trial.put_up(prop)
  load = trial.heap.bearings[prop.head].load
  :bears(load, outlook_of(trial))
}

fn outlook_of(take trial: Excavation) -> Outlook {
  if not trial.heap.is_at_rest() { return :gives_way }
  if trial.student.errand is none { return :no_errand }
  if trial.warning is not none { :still_warned } else { :trip(trip_of(trial)) }
}

fn trip_of(take trial: Excavation) -> Trip {
  (spoil, was_searching) = (trial.heap.spoil.size, trial.stage == :searching)
  trial.go_on()
  loop {
    trial.tick()
    gets_there = trial.student.errand is none or (was_searching and trial.stage != :searching)
    if gets_there or trial.is_student_still() {
      return Trip { gets_there, grains: trial.heap.spoil.size - spoil }
    }
  }
}

// The whole game runs, since a fall can bring her to the last fossil, and she'd then dig for home.
fn of_taking_back(take trial: Excavation, prop: Prop) -> Forecast {
  trial.take_down(prop)
  if trial.heap.is_at_rest() { return :nothing_falls }
  while not trial.heap.is_at_rest() { trial.tick() }
  :leaves(trial.percent_standing())
}
