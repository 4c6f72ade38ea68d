// What the buttons and the keys can do.
import widgets/shortcuts { Command }
import ./history
import ./session
import ./sound
import ./sums

pub table Action | label: Str   | keys: Str {
  dig            | "Dig"        | "1"
  prop           | "Prop"       | "2"
  scoop          | "Scoop"      | "3"
  pour           | "Pour"       | "4"
  go_on          | "Go on"      | "g"
  hint           | "Hint"       | "h"
  watch          | "Watch"      | "w"
  undo           | "Undo"       | "mod+z"
  start_over     | "Start over" | "r"
  next_bank      | "Next bank"  | "n"
  sound          | "Sound"      | "s"
  units          | "kN"         | "u"
  help           | "Help"       | "?"
}

pub const all: List<Command<Action>> =
  Action.all.map(id => Command { id, label: id.label, keys: id.keys })

pub var shows_help = false

pub fn perform(chosen: Action) {
  // A press that went on would use another tool, or change another dig, with no step for Undo.
  // Switching units does neither, and has to leave the dig alone.
  if chosen != :units { session.end_press() }
  match chosen {
    :dig => session.choose(:dig)
    :prop => session.choose(:prop)
    :scoop => session.choose(:scoop)
    :pour => session.choose(:pour)
    :go_on => session.go_on()
    :hint => sums.take_hint()
    :watch => session.toggle_watching()
    :undo => undo()
    :start_over => session.start_over()
    :next_bank => session.next_bank()
    :sound => sound.toggle()
    :units => session.switch_units()
    :help => @shows_help = not @shows_help
  }
}

fn undo() {
  session.take_over()
  history.undo_last()
}
