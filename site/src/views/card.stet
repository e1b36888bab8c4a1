import icons { Icon }
import ../session
import ../subject_facts { SubjectFacts }
import ./center_button { CenterButton }
import ./short_name { ShortName }

// An object or a type, with what it retains. A press centers it.
pub view Card(facts: SubjectFacts) {
  (subject, title) = (facts.subject(), facts.title())

  <CenterButton
    subject={subject}
    name={title}
    class="plain object is-{facts.fate().name}"
    class.is-root={facts.is_root()}
    class.is-centered={session.centered == subject}
    data-tip={if facts is :kind(_) { "{title}: {facts.standing()}" } else { title }}
  >
    <span class="title">
      if facts.is_root() { <Icon name={icons.anchor}/> }
      <ShortName class="name" text={title}/>
    </span>
    <small class="clipped">{facts.standing()}</small>
  </CenterButton>
}
