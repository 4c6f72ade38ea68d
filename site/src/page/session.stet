// What the page is showing: the dig, the tool in hand and the unit for loads. Other files say when
// the dig changes: pointer.stet for a press, commands.stet and sums.stet for the buttons and keys,
// watch.stet for Watch, history.stet for Undo, and ticks.stet as time passes.
import ../game/banks { Bank }
import ../game/excavation { Excavation }
import ./units { Unit }

pub table Tool | hint: Str {
  dig          | "Click or drag, and the student digs her way there."
  prop         | "Click in a tunnel to set a prop, or on a prop to take it back. Point first for a forecast. A right click does this with any tool."
  scoop        | "Drag anywhere in the bank to lift grains out. Before the verdict, that makes the dig practice, which earns no marks."
  pour         | "Hold in the open to pour the spoil back. Before the verdict, that makes the dig practice, which earns no marks."
}

pub var work = Excavation(banks.all[0])
pub var tool = Tool.dig
pub var unit = Unit.newtons
pub live bank_name = @work.bank.name

// The stamp changes with every send, Undo, fresh bank and change to the heap. A pinch that undoes
// a press puts it back. Undo and a fresh bank each begin an era, since they set the revision back.
pub data Stamp { era: Int, revision: Int }
var era = 0
pub live stamp = Stamp { era: @era, revision: @work.revision }

// Carries the dig on. This alone makes no step of Undo.
pub fn change<T>(deed: fn(edit Excavation) -> T) -> T { deed(edit @work) }

// Goes to another dig, or to an earlier moment of this one.
pub fn jump<T>(deed: fn(edit Excavation) -> T) -> T {
  @era += 1
  change(deed)
}

// Puts the dig back as it was before a press, stamp and all, so that a chalked hint shows again.
pub fn roll_back(take earlier: Excavation) { @work = earlier }

// Goes to a fresh bank, and returns the dig that was left.
pub fn open(bank: Bank) -> ignorable Excavation {
  jump((edit it) => replace(edit it, Excavation(bank)))
}

pub fn choose(chosen: Tool) { @tool = chosen }

pub fn switch_units() {
  @unit = if @unit == :newtons { :kilonewtons } else { :newtons }
}

pub fn take_events() -> List<excavation.Event> { @work.take_events() }
