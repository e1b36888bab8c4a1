import widgets/combobox
import ../search { find }
import ../session
import ../subject_facts { subject_facts }
import ./short_name { ShortName }

// A field that finds a type, or an object by its name or its type, and centers it.
pub view Finder() {
  var query = ""
  live matches = find(session.experiment, @query)

  <div class="finder">
    <combobox.Combobox
      id="finder"
      aria-label="Find an object"
      placeholder="Find an object or a type…"
      mode={:auto_highlight}
      no_options="No object or type matches."
      text={@query}
      options={@matches}
      on.input={@query = value}
      on.pick={
        @query = ""
        session.center(value)
      }
    >
      view row(subject) {
        facts = subject_facts(session.experiment, subject)
        is_kind = subject is :kind(_)
        if is_kind { <span class="badge">"type"</span> }
        <ShortName
          class={if is_kind { "kind" } else { "name" }}
          text={facts.title()}
          data-tip={facts.title()}
        />
        <small class="end">{facts.standing()}</small>
      }
    </combobox.Combobox>
  </div>
}
