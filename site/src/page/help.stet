// What it all means.
import widgets/dialog { Dialog }
import widgets/shortcuts
import ./commands

pub view Help(on.close) {
  <Dialog aria-label="Help" on.close={on.close()}>
    <div class="stack">
      // With the focus on Close, a low window would open at the end.
      <h2 tabindex="-1" autofocus>"Reach every fossil, and leave the tunnel standing"</h2>
      <p>
        "Each grain hands its weight, and all that it carries, to the grains that hold it up. Light loads glow blue and heavy ones gold. Red is near its limit."
      </p>
      <p>
        "The load arches over a tunnel, but the roof has to hold whatever is under the arch. A prop turns one tall arch into two small ones."
      </p>
      <p>
        "Green ironstone makes the strongest roof, then red clay, then gray gravel. Yellow sand and fallen rubble just run."
      </p>
      <p>
        "The verdict comes when she's home, and is final. If Scoop or Pour moves a grain before then, the dig is practice, and earns no marks."
      </p>
      <p>
        "Her errand is the point that she was last sent to. Go on sends her there again, with any tool in hand, and overrules a warning that's still up."
      </p>
      <p>
        "With Prop in hand and all at rest, point for a forecast: what a prop there would bear and how far Go on would then get her, or what would be left without one that's standing. A finger can slide about, and only sets a prop when it lifts."
      </p>
      <p>
        "At a warning, Hint chalks the best prop, and Set it sets that one. Forecasts and hints change nothing, and none of this costs marks."
      </p>
      <p>"The kN button, beside the Weight, gives every load and limit in kilonewtons."</p>
      <p>"Point at a grain to see where its weight goes. Scroll or pinch to zoom."</p>
      <p>
        "The arrow keys point too, faster with Shift. Space or Enter is a click, and + and − zoom."
      </p>
      <shortcuts.Sheet commands={commands.all}/>
      <button on.click={on.close()}>"Close"</button>
    </div>
  </Dialog>
}
