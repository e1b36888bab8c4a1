import widgets/dialog
import widgets/shortcuts
import ../commands

var is_open = false

pub fn show_help() { @is_open = true }

pub view Help() {
  if not @is_open { return }
  <dialog.Dialog class="help" aria-label="How to read this page" on.close={@is_open = false}>
    // Otherwise the focus would start at Close, and scroll a small screen to the end.
    <h2 tabindex="-1" autofocus>"How to read this page"</h2>
    <p>
      "Press any object or type to center it. Press any reference or bundle to cut it, and again to restore it."
    </p>
    <dl class="terms">
      <dt>"Root"</dt>
      <dd>"An object that always stays alive, such as a global or a running timer."</dd>
      <dt>"Alive"</dt>
      <dd>"A chain of strong references leads to it from a root."</dd>
      <dt>"Weak"</dt>
      <dd>"A reference that never keeps anything alive. It’s drawn dashed."</dd>
      <dt>"Retains"</dt>
      <dd>"An object’s own bytes, plus those of everything that’s reachable only through it."</dd>
      <dt>"Freed"</dt>
      <dd>"It was alive in the snapshot, and wouldn’t be after your cuts."</dd>
      <dt>"Garbage"</dt>
      <dd>"It was unreachable already, so it never counts as freed."</dd>
      <dt>"Type"</dt>
      <dd>
        "A leak is often many small objects of one type. A type retains its living members, and all that’s reachable only through them, taken together. "
        "Center one from the Types table, the finder or the centered object."
      </dd>
      <dt>"Bundle"</dt>
      <dd>
        "All the references from one type to another that share a label, where [0], [1] and so on count as []. Weak ones bundle apart. "
        "Cutting a bundle is like clearing that field in your code."
      </dd>
      <dt>"Free them all"</dt>
      <dd>
        "Makes the fewest cuts that free every member of the centered type, apart from roots."
      </dd>
      <dt>"Needed"</dt>
      <dd>
        "A reference that your app can’t do without. Press its pin to mark or unmark it, in Your cuts, Biggest single cuts or the References table. "
        "The page then never chooses or suggests that cut, though you can still make it yourself. "
        "A mark changes no size, and undo leaves it alone."
      </dd>
      <dt>"The map"</dt>
      <dd>
        "Each block lies under the nearest object that retains it. What several roots share is in the top row. "
        "What the centered object or type retains is tinted. "
        "Freed or garbage objects that no block covers are drawn as one strip."
      </dd>
    </dl>
    <shortcuts.Sheet commands={commands.all}/>
    <footer><button on.click={@is_open = false}>"Close"</button></footer>
  </dialog.Dialog>
}
