// What it all means.
import widgets/dialog { Dialog }
import widgets/shortcuts
import ./commands

pub view Help(on.close) {
  <Dialog aria-label="Help" on.close={on.close()}>
    <div class="stack">
      <h2>"Reach every fossil, and leave the tunnel standing"</h2>
      <p>
        "Each grain hands its weight, and all that it carries, to the grains that hold it up. Light loads glow blue and heavy ones gold. Red is near its limit."
      </p>
      <p>
        "The load arches over a tunnel, but the roof has to hold whatever is under the arch. A prop turns one tall arch into two small ones."
      </p>
      <p>
        "Green ironstone makes the strongest roof, then red clay, then gray gravel. Yellow sand and fallen rubble just run."
      </p>
      <p>
        "The verdict comes when she's home, and is final. If Scoop or Pour moves a grain before then, the dig is practice, and earns no marks."
      </p>
      <p>"Point at a grain to see where its weight goes. Scroll or pinch to zoom."</p>
      <p>
        "The arrow keys point too, faster with Shift. Space or Enter is a click, and + and − zoom."
      </p>
      <shortcuts.Sheet commands={commands.all}/>
      <button on.click={on.close()}>"Close"</button>
    </div>
  </Dialog>
}
