import widgets/dialog { ConfirmDialog }
import widgets/tooltips { Tooltips }
import ./bench { Bench }
import ./estate
import ./notebook { Notebook }
import ./notice { Notice }
import ./progress { Progress }
import ./salvage
import ./scene { Scene }
import ./top_bar { TopBar }
import ./visit

// A house is forgotten only after the visitor has said yes, and nothing else writes to the save.
claim before estate.forget() { dialog.confirm returned true }
claim never uses Progress.forget except [estate.forget]

claim never uses Storage.set except [
  estate.record_pin,
  estate.record_answer,
  estate.take_back,
  estate.forget,
]

// Only the pin saves a date, so a hint never does.
claim never uses estate.record_pin except [visit.pin]
claim never uses Progress.add_pin except [estate.record_pin, salvage.read]
claim never uses estate.record_answer except [visit.answer]

// Only Take it back drops a single date.
claim never uses estate.take_back except [visit.take_back]
claim never uses Progress.take_back except [estate.take_back]

view Page() {
  <main class="page light">
    <TopBar/>
    <Notice/>
    <Scene/>
    <Bench/>
    <Notebook/>
    <Tooltips/>
    <ConfirmDialog/>
  </main>
}
