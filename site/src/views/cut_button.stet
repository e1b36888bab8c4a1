import icons { Icon }
import ../facts { ReferenceFacts }
import ../heap/snapshot { ReferenceId }
import ../session

// A reference's label and what cutting it would free. A press cuts it, or restores it.
pub view CutButton(link: ReferenceFacts) {
  is_cut = link.grip is :cut

  <button
    class="plain cutter is-{link.grip.name}"
    class.frees={link.saving is not none}
    aria-label="{if is_cut { "Restore" } else { "Cut" }} {link.title()}"
    data-tip={if link.label.is_empty() { advice(link) } else { "{link.label}: {advice(link)}" }}
    on.click={session.toggle_cut(link.id)}
    on.pointerenter={session.aim_at(link.id)}
    on.pointerleave={session.aim_at(none)}
    on.focus={session.aim_at(link.id)}
    on.blur={session.aim_at(none)}
  >
    <Icon name={if is_cut { icons.undo_2 } else { icons.scissors }}/>
    <span class="words">
      if not link.label.is_empty() { <span class="name clipped">{link.label}</span> }
      <small class="effect clipped">{link.effect()}</small>
    </span>
  </button>
  if session.aimed_at == link.id { <Aim key={link.id} id={link.id}/> }
}

// Ends the aim if the button is removed, since it then never hears the pointer or the focus leave.
view Aim(id: ReferenceId) {
  task end_with_view {
    on_exit(() => if session.aimed_at == id { session.aim_at(none) })
    await sleep(forever)
  }
}

fn advice(link: ReferenceFacts) -> Text {
  match link.grip {
    :strong if link.saving is not none => "Cut this to free {link.to.name} and all that it retains."
    :strong if link.to.is_root => "{link.to.name} is a root, so it stays alive without this."
    :strong => "{link.to.name} has another strong route, so it stays alive without this."
    :looped => "{link.to.name} retains {link.from.name}, and a cycle can’t keep itself alive."
    :weak => "A weak reference keeps nothing alive."
    :cut => "Restore this reference."
    :idle => "{link.from.name} isn’t alive, so this keeps nothing alive."
  }
}
