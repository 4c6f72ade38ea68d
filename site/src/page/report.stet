// How the excavation is going, in words.
import ../game/excavation { Excavation }
import ./session

pub view Progress() {
  <dl class="progress" aria-label="Progress">
    <div><dt>"Bank"</dt><dd>{session.work.bank.name}</dd></div>
    <div>
      <dt>"Fossils"</dt><dd>"{session.work.found.size} of {session.work.bank.fossils.size}"</dd>
    </div>
    <div><dt>"Tunnel"</dt><dd>"{session.work.percent_standing()}% standing"</dd></div>
  </dl>
}

// The one thing that's most worth saying just now.
pub fn advice(work: Excavation) -> Text {
  if work.stage == :finished { return verdict(work.percent_standing()) }
  if work.student.activity == :buried { return "She's buried! Dig her out, or undo." }
  if work.stage == :returning { return "That's every fossil. Now bring her back to camp." }
  if work.doubt is not none and work.spare_props > 0 {
    return "One more grain will bring it down. Set a prop where it's red."
  }

  if work.doubt is not none {
    return "One more grain will bring it down, and no props are left. Move one, or risk it."
  }

  if work.heap.spoil.is_empty() { return "Click a fossil, and the student will dig toward it." }
  work.bank.advice
}

table verdict(percent_standing: Int) -> Str {
  95..=100 => "Every fossil is home, and the tunnel stands. Full marks!"
  70..=94  => "Every fossil is home, though some of the roof came down."
  else     => "Every fossil is home, but the tunnel is a ruin."
}
