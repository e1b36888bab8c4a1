import widgets/tooltips
import ./session
import ./views/about { About }
import ./views/editor { Editor }
import ./views/focus { Focus }
import ./views/memory_map { MemoryMap }
import ./views/outcome { Outcome }
import ./views/tables { Tables }
import ./views/top_bar { TopBar }

view Page() {
  <div class="page">
    <TopBar/>
    <Workspace key={session.times_opened}/>
    <Editor/>
    <tooltips.Tooltips/>
  </div>
}

view Workspace() {
  <main>
    <div class="main-column"><Focus/><MemoryMap/><Tables/></div>
    <div class="side-column"><About/><Outcome/></div>
  </main>
}
