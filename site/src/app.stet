import widgets/tooltips
import ./views/focus { Focus }
import ./views/outcome { Outcome }

view Page() {
  <div class="page">
    <main>
      <div class="main-column"><Focus/></div>
      <div class="side-column"><Outcome/></div>
    </main>
    <tooltips.Tooltips/>
  </div>
}
