// The books: where the heap's weight is going just now.
import ../rules/cell { Newtons }
import ./session

pub view Ledger() {
  live falling = session.work.heap.falling_load()

  <dl class="ledger" aria-label="Where the weight goes">
    <Entry label="Floor" amount={session.work.heap.floor_load()}/>
    <Entry label="Walls" amount={session.work.heap.wall_load()}/>
    <Entry label="Falling" amount={@falling} class.falling={@falling > 0}/>
    <Entry label="Weight" amount={session.work.heap.weight()}/>
  </dl>
}

view Entry(label: Str, amount: Newtons, ...div) {
  <div ...><dt>{label}</dt><dd>"{amount.with_commas()} N"</dd></div>
}
