// What the buttons and the keys can do.
import widgets/shortcuts { Command }
import ../game/banks { Bank }
import ./history
import ./pointer
import ./session { Tool }
import ./sound
import ./sums
import ./watch

pub table Action | label: Str   | keys: Str {
  dig            | "Dig"        | "1"
  prop           | "Prop"       | "2"
  scoop          | "Scoop"      | "3"
  pour           | "Pour"       | "4"
  go_on          | "Go on"      | "g"
  hint           | "Hint"       | "h"
  watch          | "Watch"      | "w"
  undo           | "Undo"       | "mod+z"
  start_over     | "Start over" | "r"
  next_bank      | "Next bank"  | "n"
  sound          | "Sound"      | "s"
  units          | "kN"         | "u"
  help           | "Help"       | "?"
}

pub const all: List<Command<Action>> =
  Action.all.map(id => Command { id, label: id.label, keys: id.keys })

pub var shows_help = false

pub live can_undo = history.has_steps or pointer.has_pending_step

pub fn perform(chosen: Action) {
  // A press that went on would use another tool, or change another dig, with no step for Undo.
  // Switching units does neither, and has to leave the dig alone.
  if chosen != :units { pointer.end_press() }
  match chosen {
    :dig => choose(:dig)
    :prop => choose(:prop)
    :scoop => choose(:scoop)
    :pour => choose(:pour)
    :go_on => go_on()
    :hint => sums.take_hint()
    :watch => watch.toggle()
    :undo => undo()
    :start_over => begin(session.work.bank)
    :next_bank => begin(banks.after(session.work.bank))
    :sound => sound.toggle()
    :units => session.switch_units()
    :help => @shows_help = not @shows_help
  }
}

fn choose(tool: Tool) {
  watch.take_over()
  session.choose(tool)
}

fn go_on() {
  if not session.work.can_go_on() { return }
  watch.take_over()
  history.change((edit work) => work.go_on())
}

fn undo() {
  watch.take_over()
  history.undo_last()
}

fn begin(bank: Bank) {
  watch.call_off_her_start()
  history.record(session.open(bank))
}
