import widgets/combobox
import ../facts { object_facts }
import ../kinds { kind_facts }
import ../search { find }
import ../session
import ./object_card { kind_standing, standing }
import ./short_name { ShortName }

// A field that finds a type, or an object by its name or its type, and centers it.
pub view Finder() {
  var query = ""
  live matches = find(session.experiment, @query)

  <div class="finder">
    <combobox.Combobox
      id="finder"
      aria-label="Find an object"
      placeholder="Find an object or a type…"
      mode={:auto_highlight}
      no_options="No object or type matches."
      text={@query}
      options={@matches}
      on.input={@query = value}
      on.pick={
        @query = ""
        session.center(value)
      }
    >
      view row(subject) {
        match subject {
          :object(id) => {
            object = object_facts(session.experiment, id)
            <ShortName class="name" text={object.name} data-tip={object.name}/>
            <small class="end">{standing(object)}</small>
          }
          :kind(name) => {
            kind = kind_facts(session.experiment, name)
            <span class="badge">"type"</span>
            <ShortName class="kind" text={kind.title} data-tip={kind.title}/>
            <small class="end">{kind_standing(kind)}</small>
          }
        }
      }
    </combobox.Combobox>
  </div>
}
