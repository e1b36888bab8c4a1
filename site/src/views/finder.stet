import widgets/combobox
import ../facts { object_facts }
import ../search { find_objects }
import ../session
import ./object_card { standing }

// A field that finds an object by its name or its type, and centers it.
pub view Finder() {
  var query = ""
  live matches =
    find_objects(session.experiment, @query).map(id => object_facts(session.experiment, id))

  <div class="finder">
    <combobox.Combobox
      id="finder"
      aria-label="Find an object"
      placeholder="Find an object…"
      mode={:auto_highlight}
      no_options="No object matches."
      text={@query}
      options={@matches}
      on.input={@query = value}
      on.pick={
        @query = ""
        session.center(:object(value.id))
      }
    >
      view row(object) {
        <span class="name clipped">{object.name}</span>
        <small class="end">{standing(object)}</small>
      }
    </combobox.Combobox>
  </div>
}
