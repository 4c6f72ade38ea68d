// The books: where the heap's weight is going just now.
import ../rules/cell { Newtons }
import ./commands { Action, perform }
import ./session

pub view Ledger() {
  live books = session.unit.books(session.work.heap)

  <div class="books">
    <dl class="ledger" aria-label="Where the weight goes">
      <Entry label="Floor" amount={@books.floor}/>
      <Entry label="Walls" amount={@books.walls}/>
      <Entry label="Falling" amount={@books.falling} class.falling={@books.falling > 0}/>
      <Entry label="Weight" amount={@books.weight}/>
    </dl>
    <button class="ghost" aria-pressed={session.unit == :kilonewtons} on.click={perform(:units)}>
      {Action.units.label}
    </button>
  </div>
}

view Entry(label: Str, amount: Newtons, ...div) {
  <div ...><dt>{label}</dt><dd>{session.unit.write(amount)}</dd></div>
}
