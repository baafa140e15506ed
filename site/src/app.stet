import widgets/tooltips { Tooltips }
import ./bench { Bench }
import ./notebook { Notebook }
import ./scene { Scene }

view Page() {
  <main class="page light">
    <header class="top">
      <img src="/icon.svg" alt="" width="28" height="28"/>
      <h1>"Rings in the Rafters"</h1>
    </header>
    <Scene/>
    <Bench/>
    <Notebook/>
    <Tooltips/>
  </main>
}
