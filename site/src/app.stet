import widgets/tooltips
import ./views/focus { Focus }
import ./views/memory_map { MemoryMap }
import ./views/outcome { Outcome }

view Page() {
  <div class="page">
    <main>
      <div class="main-column"><Focus/><MemoryMap/></div>
      <div class="side-column"><Outcome/></div>
    </main>
    <tooltips.Tooltips/>
  </div>
}
