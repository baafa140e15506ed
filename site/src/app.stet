import widgets/dialog { ConfirmDialog }
import widgets/tooltips { Tooltips }
import ./bench { Bench }
import ./notebook { Notebook }
import ./scene { Scene }
import ./top_bar { TopBar }

view Page() {
  <main class="page light">
    <TopBar/>
    <Scene/>
    <Bench/>
    <Notebook/>
    <Tooltips/>
    <ConfirmDialog/>
  </main>
}
