import icons { Icon }
import ../bundles { BundleFacts, Cuttable }
import ../facts { Grip, ReferenceFacts }
import ../session

// A reference's label and what cutting it would free. A press cuts it, or restores it.
pub view CutButton(link: ReferenceFacts) {
  <Cutter
    target={:reference(link.id)}
    title={link.title()}
    label={link.label}
    grip={link.grip}
    is_weak={link.is_weak}
    frees={link.saving is not none}
    tip={advice(link, session.needed.has(link.id))}
  >
    <small class="effect clipped">{link.effect()}</small>
  </Cutter>
}

pub view BundleButton(bundle: BundleFacts) {
  <Cutter
    target={:bundle(bundle.field)}
    title={bundle.title()}
    label={bundle.field.label}
    grip={bundle.grip()}
    is_weak={bundle.field.is_weak}
    frees={bundle.saving is not none}
    tip={bundle_advice(bundle)}
  >
    <small class="count clipped">{bundle.tally()}</small>
    <small class="effect clipped">{bundle.effect()}</small>
  </Cutter>
}

view Cutter(
  target: Cuttable,
  title: Str,
  label: Str,
  grip: Grip,
  is_weak: Bool,
  frees: Bool,
  tip: Str,
  children: view(),
) {
  is_cut = grip is :cut

  <button
    class="plain cutter is-{grip.name}"
    class.is-weak={is_weak}
    class.frees={frees}
    class.bundle={target is :bundle(_)}
    aria-label="{if is_cut { "Restore" } else { "Cut" }} {title}"
    data-tip={if label.is_empty() { "{tip}" } else { "{label}: {tip}" }}
    on.click={session.toggle_cut(target)}
    on.pointerenter={session.aim_at(target)}
    on.pointerleave={session.aim_at(none)}
    on.focus={session.aim_at(target)}
    on.blur={session.aim_at(none)}
  >
    <Icon name={if is_cut { icons.undo_2 } else { icons.scissors }}/>
    <span class="words">
      if not label.is_empty() { <span class="name clipped">{label}</span> }
      children()
    </span>
  </button>
  if session.aimed_at == target { <Aim key={target} target={target}/> }
}

// Ends the aim if the button is removed, since it then never hears the pointer or the focus leave.
view Aim(target: Cuttable) {
  task end_with_view {
    on_exit(() => if session.aimed_at == target { session.aim_at(none) })
    await sleep(forever)
  }
}

fn advice(link: ReferenceFacts, is_needed: Bool) -> Text {
  match link.grip {
    :strong if is_needed => "You marked this as needed."
    :strong if link.saving is not none => "Cut this to free {link.to.name} and all that it retains."
    :strong if link.to.is_root => "{link.to.name} is a root, so it stays alive without this."
    :strong => "{link.to.name} has another strong route, so it stays alive without this."
    :looped => "{link.to.name} retains {link.from.name}, and a cycle can’t keep itself alive."
    :weak => "A weak reference keeps nothing alive."
    :cut if link.is_weak => "Restore this weak reference."
    :cut => "Restore this reference."
    :idle => "{link.from.name} isn’t alive, so this keeps nothing alive."
  }
}

fn bundle_advice(bundle: BundleFacts) -> Text {
  match bundle.grip() {
    :strong if bundle.saving is not none => "Cutting all of these {bundle.effect()}."
    :strong => "All that’s alive would stay alive without these."
    :looped if bundle.idle > 0 => "Each of these loops back, or has a holder that isn’t alive."
    :looped =>
      "Each of these leads to what retains its holder, and a cycle can’t keep itself alive."
    :weak => "Weak references keep nothing alive."
    :cut if bundle.field.is_weak => "Restore all of these weak references."
    :cut => "Restore all of these."
    :idle => "None of their holders is alive, so these keep nothing alive."
  }
}
