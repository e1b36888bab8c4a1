import icons { Icon }
import ../facts { ObjectFacts }
import ../kinds { KindFacts }
import ../session
import ../text/sizes { size_text }
import ./short_name { ShortName }

// A button that centers an object.
pub view ObjectCard(object: ObjectFacts) {
  <button
    class="plain object is-{object.fate.name}"
    class.is-root={object.is_root}
    class.is-centered={session.centered == :object(object.id)}
    aria-label="Center {object.name}"
    data-tip={object.name}
    on.click={session.center(:object(object.id))}
  >
    <span class="title">
      if object.is_root { <Icon name={icons.anchor}/> }
      <ShortName class="name" text={object.name}/>
    </span>
    <small class="clipped">{standing(object)}</small>
  </button>
}

// The same for a type.
pub view KindCard(kind: KindFacts) {
  <button
    class="plain object is-{kind.fate().name}"
    aria-label="Center type {kind.title}"
    data-tip="{kind.title}: {kind_standing(kind)}"
    on.click={session.center(:kind(kind.name))}
  >
    <span class="title"><ShortName class="name" text={kind.title}/></span>
    <small class="clipped">{kind_standing(kind)}</small>
  </button>
}

pub fn standing(object: ObjectFacts) -> Text {
  if object.retained is some(bytes) { "retains {size_text(bytes)}" } else { object.fate.name }
}

pub fn kind_standing(kind: KindFacts) -> Text {
  if kind.retained is some(bytes) { "retains {size_text(bytes)}" } else { kind.fate().name }
}
