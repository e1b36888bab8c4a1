// The panel that answers the page's question for the centered object or type.
import icons { Icon }
import ../facts { ObjectFacts }
import ../heap/plan { Plan, fewest_cuts }
import ../kinds { KindFacts }
import ../session
import ../subject_facts { subject_facts }
import ./chain { Chain }
import ./members { Members }
import ./neighbors { Neighbors }

pub view Focus() {
  live centered = subject_facts(session.experiment, session.centered)
  live plan = session.centered.cuts_to_free(session.experiment.now.trace, session.needed)

  is_kind = @centered is :kind(_)

  <section
    class="panel focus"
    tabindex="-1"
    aria-label={if is_kind { "Centered type" } else { "Centered object" }}
  >
    <header id="verdict">
      if session.can_go_back {
        <button
          class="icon"
          aria-label="Back"
          data-tip="Back to the last object or type"
          on.click={session.go_back()}
        >
          <Icon name={icons.arrow_left}/>
        </button>
      }
      <hgroup aria-live="polite">
        match @centered {
          :object(object) => <Verdict object={object} plan={@plan}/>
          :kind(kind) => <KindVerdict kind={kind} plan={@plan}/>
        }
      </hgroup>
      if @plan is :cut(ids) and not ids.is_empty() {
        <button
          class="primary"
          data-tip="Makes the fewest cuts that free {if is_kind { "every member that isn’t a root" } else { "it" }}."
          on.click={session.cut_all(@plan.cuts())}
        >
          <Icon name={icons.scissors}/>
          "Free {if is_kind { "them all" } else { "it" }} "
          "with {ids.size.with_noun("cut", "cuts")}"
        </button>
      }
    </header>
    <Neighbors key={session.centered} centered={@centered}/>
    match @centered {
      // A cut can make the chain longer, so it goes last, where it pushes no other reference aside.
      :object(object) => <Chain key={object.id} object={object}/>
      :kind(kind) => <Members key={kind.title} kind={kind.name}/>
    }
  </section>
}

view Verdict(object: ObjectFacts, plan: Plan) {
  // By Menger's theorem, with no marks it takes as many cuts as there are routes that share no
  // reference.
  live routes = if session.needed.is_empty() {
    plan.cuts().size
  } else {
    fewest_cuts(session.experiment.now.trace, [object.id], Set()).cuts().size
  }

  match object.fate {
    :alive if object.is_root => {
      <h2><span class="name is-root">{object.name}</span>" is a root"</h2>
      <p>"A root always stays alive, so no cut can free it."</p>
    }
    :alive => {
      <h2>"Why is "<span class="name">{object.name}</span>" still alive?"</h2>
      if plan is :pinned(_) {
        <p>"Needed references alone hold it from a root, so no other cuts can free it."</p>
      } else if @routes == 1 and plan.cuts().size > 1 {
        <p>
          "A root holds it through the chain below, and it takes several cuts to spare what’s needed."
        </p>
      } else if @routes == 1 {
        <p>"A root holds it through the chain below, and the right cut would free it."</p>
      } else {
        <p>
          "{@routes.with_commas()} separate routes lead to it from the roots, so no single cut frees it."
        </p>
      }
    }
    :freed => {
      <h2><span class="name is-freed">{object.name}</span>" would be freed"</h2>
      <p>"Your cuts leave no strong route to it from any root."</p>
    }
    :garbage => {
      <h2><span class="name is-garbage">{object.name}</span>" is already garbage"</h2>
      <p>"No strong route leads to it from a root, so it’s only waiting to be collected."</p>
    }
  }
}

view KindVerdict(kind: KindFacts, plan: Plan) {
  match kind.fate() {
    :alive => {
      <h2>"Why are "<span class="name">{kind.title}</span>" objects still alive?"</h2>
      <p>
        "{kind.alive.with_noun("member is", "members are")} alive."
        if kind.roots > 0 {
          " {kind.roots.with_noun("member is a root", "members are roots")} and will stay."
        }
      </p>
      if plan is :pinned(id) {
        <p>
          "Needed references alone hold {session.experiment.snapshot.objects[id].name} from a root, "
          "so no other cuts can free them all."
        </p>
      }
    }
    :freed => {
      <h2>"No "<span class="name is-freed">{kind.title}</span>" objects would be left"</h2>
      <p>"Your cuts leave no strong route to any of them from a root."</p>
    }
    :garbage => {
      <h2>"All "<span class="name is-garbage">{kind.title}</span>" objects are already garbage"</h2>
      <p>"No strong route leads to any of them from a root."</p>
    }
  }
}
