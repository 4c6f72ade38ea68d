// The page.
import widgets/shortcuts
import widgets/toasts { ToastList }
import widgets/tooltips { Tooltips }
import ./page/commands
import ./page/help { Help }
import ./page/ledger { Ledger }
import ./page/report { Callout, HintNote, Progress }
import ./page/session
import ./page/stage { Stage }
import ./page/toolbar { Toolbar }

view Page() {
  var keys = shortcuts.Listener()

  <main
    class="dark"
    on.keydown={
      chosen = @keys.press(event, commands.all) else return stage.steer(event)

      // Only Undo repeats. Any other held key would soon fill the history, and push the dig out.
      if chosen == :undo or not event.repeat { commands.perform(chosen) }
    }
  >
    <Stage/>
    <header>
      <h1>"Where the Weight Goes"</h1>
      <Ledger/>
      <Progress/>
      <HintNote/>
    </header>
    <footer>
      <p role="status">
        if stage.has_gpu == false {
          "This page needs WebGPU."
        } else {
          {report.advice(session.work)}
        }
      </p>
      <Toolbar/>
    </footer>
    if commands.shows_help { <Help on.close={commands.perform(:help)}/> } else { <Callout/> }
    <Tooltips/>
    <ToastList/>
  </main>
}
