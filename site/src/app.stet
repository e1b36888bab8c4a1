import widgets/shortcuts
import widgets/toasts
import widgets/tooltips
import ./commands
import ./saving  // Its task starts with the page.
import ./session
import ./views/about { About }
import ./views/editor { Editor }
import ./views/focus { Focus }
import ./views/help { Help }
import ./views/memory_map { MemoryMap }
import ./views/outcome { Outcome, Tally }
import ./views/tables { Tables }
import ./views/top_bar { TopBar }

view Page() {
  var keys = shortcuts.Listener()

  <div class="page" on.keydown={commands.run(@keys.press(event, commands.all) else return)}>
    <TopBar/>
    <Workspace key={session.times_opened}/>
    <Tally/>
    <Editor/>
    <Help/>
    <toasts.ToastList/>
    <tooltips.Tooltips/>
  </div>
}

view Workspace() {
  <main>
    <div class="main-column"><Focus/><MemoryMap/><Tables/></div>
    <div class="side-column"><About/><Outcome/></div>
  </main>
}
