// The page.
import widgets/toasts { ToastList }
import widgets/tooltips { Tooltips }
import ./page/ledger { Ledger }
import ./page/report { Progress }
import ./page/session
import ./page/stage { Stage }
import ./page/toolbar { Toolbar }

view Page() {
  <main class="dark">
    <Stage/>
    <header>
      <h1>"Where the Weight Goes"</h1>
      <Ledger/>
      <Progress/>
    </header>
    <footer>
      <p role="status">
        if stage.has_gpu == false {
          "This page needs WebGPU."
        } else {
          {report.advice(session.work)}
        }
      </p>
      <Toolbar/>
    </footer>
    <Tooltips/>
    <ToastList/>
  </main>
}
