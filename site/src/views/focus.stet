// The panel that answers the page's question for the centered object.
import icons { Icon }
import ../facts { ObjectFacts }
import ../heap/plan { fewest_cuts }
import ../session
import ./chain { Chain }
import ./neighbors { Neighbors }

pub view Focus() {
  live needed_cuts = fewest_cuts(session.experiment.now.trace, session.centered)

  <section class="panel focus" tabindex="-1" aria-label="Centered object">
    <header id="verdict">
      if session.can_go_back {
        <button
          class="icon"
          aria-label="Back"
          data-tip="Back to the last object"
          on.click={session.go_back()}
        >
          <Icon name={icons.arrow_left}/>
        </button>
      }
      <hgroup aria-live="polite">
        <Verdict object={session.centered_object} routes={@needed_cuts.size}/>
      </hgroup>
      if not @needed_cuts.is_empty() {
        <button
          class="primary"
          data-tip="Makes the fewest cuts that free it."
          on.click={session.cut_all(@needed_cuts)}
        >
          <Icon name={icons.scissors}/>
          "Free it with {@needed_cuts.size.with_noun("cut", "cuts")}"
        </button>
      }
    </header>
    <Neighbors key={session.centered}/>
    // A cut can make the chain longer, so it goes last, where it pushes no other reference aside.
    <Chain key={session.centered}/>
  </section>
}

// By Menger's theorem, it takes as many cuts as there are `routes` that share no reference.
view Verdict(object: ObjectFacts, routes: Int) {
  match object.fate {
    :alive if object.is_root => {
      <h2><span class="name is-root">{object.name}</span>" is a root"</h2>
      <p>"A root always stays alive, so no cut can free it."</p>
    }
    :alive => {
      <h2>"Why is "<span class="name">{object.name}</span>" still alive?"</h2>
      if routes == 1 {
        <p>"A root holds it through the chain below, and the right cut would free it."</p>
      } else {
        <p>
          "{routes.with_commas()} separate routes lead to it from the roots, so no single cut frees it."
        </p>
      }
    }
    :freed => {
      <h2><span class="name is-freed">{object.name}</span>" would be freed"</h2>
      <p>"Your cuts leave no strong route to it from any root."</p>
    }
    :garbage => {
      <h2><span class="name is-garbage">{object.name}</span>" is already garbage"</h2>
      <p>"No strong route leads to it from a root, so it’s only waiting to be collected."</p>
    }
  }
}
