import ../session
import ../subject { Subject }

// A press centers the object or the type. `name` is what a screen reader calls that.
pub view CenterButton(subject: Subject, name: Str, children: view(), ...button) {
  <button
    aria-label={if subject is :kind(_) { "Center type {name}" } else { "Center {name}" }}
    on.click={session.center(subject)}
    ...
  >
    children()
  </button>
}
