import icons { Icon }
import ../bundles { BundleFacts, Cuttable }
import ../facts { Grip, ReferenceFacts }
import ../session

// A button, a row and a wire are all styled by their grip.
pub table grip_classes(grip: Grip) -> Literal {
  :strong   => "is-strong"
  :weak     => "is-weak"
  :cut      => "is-cut"
  :cut_weak => "is-cut is-weak"
  :idle     => "is-idle"
  :looped   => "is-looped"
}

// What the page says of a reference or a bundle that can be cut. Only a bundle has a `tally`.
pub data Offer {
  target: Cuttable,
  grip: Grip,
  title: Text,
  label: Text,
  tally: Text? = none,
  effect: Text,
  frees: Bool,
  advice: Text,
}

pub fn reference_offer(link: ReferenceFacts) -> Offer {
  Offer {
    target: :reference(link.id),
    grip: link.grip,
    title: link.title(),
    label: link.label,
    effect: link.effect(),
    frees: link.saving is not none,
    advice: reference_advice(link, session.needed.has(link.id)),
  }
}

pub fn bundle_offer(bundle: BundleFacts) -> Offer {
  Offer {
    target: :bundle(bundle.field),
    grip: bundle.grip(),
    title: bundle.title(),
    label: bundle.field.label,
    tally: bundle.tally(),
    effect: bundle.effect(),
    frees: bundle.saving is not none,
    advice: bundle_advice(bundle),
  }
}

// A press cuts the reference or the bundle, or restores it.
pub view CutButton(offer: Offer) {
  (target, is_cut) = (offer.target, offer.grip.is_cut)

  <button
    class="plain cutter {grip_classes(offer.grip)}"
    class.frees={offer.frees}
    class.bundle={target is :bundle(_)}
    aria-label="{if is_cut { "Restore" } else { "Cut" }} {offer.title}"
    data-tip={if offer.label.is_empty() { offer.advice } else { "{offer.label}: {offer.advice}" }}
    on.click={session.toggle_cut(target)}
    on.pointerenter={session.aim_at(target)}
    on.pointerleave={session.aim_at(none)}
    on.focus={session.aim_at(target)}
    on.blur={session.aim_at(none)}
  >
    <Icon name={if is_cut { icons.undo_2 } else { icons.scissors }}/>
    <span class="words">
      if not offer.label.is_empty() { <span class="name clipped">{offer.label}</span> }
      if offer.tally is some(tally) { <small class="count clipped">{tally}</small> }
      <small class="effect clipped">{offer.effect}</small>
    </span>
  </button>
  if session.aimed_at == target { <Aim key={target} target={target}/> }
}

// Ends the aim if the button is removed, since it then never hears the pointer or the focus leave.
view Aim(target: Cuttable) {
  task end_with_view {
    on_exit(() => if session.aimed_at == target { session.aim_at(none) })
    await sleep(forever)
  }
}

fn reference_advice(link: ReferenceFacts, is_needed: Bool) -> Text {
  match link.grip {
    :strong if is_needed => "You marked this as needed."
    :strong if link.saving is not none => "Cut this to free {link.to.name} and all that it retains."
    :strong if link.to.is_root => "{link.to.name} is a root, so it stays alive without this."
    :strong => "{link.to.name} has another strong route, so it stays alive without this."
    :looped => "{link.to.name} retains {link.from.name}, and a cycle can’t keep itself alive."
    :weak => "A weak reference keeps nothing alive."
    :cut => "Restore this reference."
    :cut_weak => "Restore this weak reference."
    :idle => "{link.from.name} isn’t alive, so this keeps nothing alive."
  }
}

fn bundle_advice(bundle: BundleFacts) -> Text {
  match bundle.grip() {
    :strong if bundle.saving is not none => "Cutting all of these {bundle.effect()}."
    :strong => "All that’s alive would stay alive without these."
    :looped if bundle.idle > 0 => "Each of these loops back, or has a holder that isn’t alive."
    :looped =>
      "Each of these leads to what retains its holder, and a cycle can’t keep itself alive."
    :weak => "Weak references keep nothing alive."
    :cut => "Restore all of these."
    :cut_weak => "Restore all of these weak references."
    :idle => "None of their holders is alive, so these keep nothing alive."
  }
}
