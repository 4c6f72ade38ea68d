// The page.
import widgets/toasts { ToastList }
import widgets/tooltips { Tooltips }
import ./page/ledger { Ledger }
import ./page/stage { Stage }
import ./page/toolbar { Toolbar }

view Page() {
  <main class="dark">
    <Stage/>
    <header>
      <h1>"Where the Weight Goes"</h1>
      <Ledger/>
    </header>
    <footer>
      if stage.has_gpu == false { <p role="status">"This page needs WebGPU."</p> }
      <Toolbar/>
    </footer>
    <Tooltips/>
    <ToastList/>
  </main>
}
