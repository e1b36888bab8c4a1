import icons { Icon }
import ../facts { ReferenceFacts }
import ../session

// A press marks a reference as needed, or unmarks it.
pub view MarkButton(link: ReferenceFacts) {
  is_needed = session.needed.has(link.id)

  <button
    class="ghost icon small marker"
    class.is-needed={is_needed}
    aria-label="{if is_needed { "Unmark" } else { "Mark" }} {link.title()} as needed"
    data-tip={if is_needed { "Needed. Press to unmark it." } else { "Mark as needed" }}
    on.click={session.toggle_mark(link.id)}
  >
    <Icon name={icons.pin}/>
  </button>
}
