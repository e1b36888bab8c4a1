// What the cuts would free, the lists of them and of the needed references, and which to try next.
import icons { Icon }
import widgets/toasts
import ../bundles { BundleFacts, bundle_facts }
import ../cut_list { cut_lines, report }
import ../facts { ReferenceFacts, reference_facts }
import ../kinds { kind_title }
import ../session
import ../subject { Subject }
import ../suggestions { biggest_cuts }
import ../text/sizes { percent, percent_text, size_text }
import ./center_button { CenterButton }
import ./cut_button { CutButton, bundle_offer, reference_offer }
import ./mark_button { MarkButton }
import ./short_name { ShortName }

pub view Outcome() {
  <aside class="panel outcome" tabindex="-1" aria-label="Your experiment">
    <Freed/>
    if not session.cuts.is_empty() { <Cuts/> }
    if not session.needed.is_empty() { <Needed/> }
    <Suggestions/>
  </aside>
}

// On a narrow screen the outcome may be scrolled away, so this keeps its figure in view.
pub view Tally() {
  if session.cuts.is_empty() { return }
  <p class="tally" aria-hidden="true">
    "{size_text(session.experiment.total(:freed).bytes)} would be freed"
  </p>
}

view Freed() {
  live freed = session.experiment.total(:freed)
  live was_alive = @freed.bytes + session.experiment.total(:alive).bytes

  <section>
    <header>
      <h2 class="caption">"Would be freed"</h2>
      <button
        class="ghost icon small"
        aria-label="Undo"
        data-tip="Undo"
        disabled={not session.can_undo}
        on.click={session.undo_cuts()}
      >
        <Icon name={icons.undo_2}/>
      </button>
      <button
        class="ghost icon small"
        aria-label="Redo"
        data-tip="Redo"
        disabled={not session.can_redo}
        on.click={session.redo_cuts()}
      >
        <Icon name={icons.redo_2}/>
      </button>
    </header>
    <div class="freed" class.has-some={@freed.objects > 0} role="status">
      <strong>{size_text(@freed.bytes)}</strong>
      <div class="gauge">
        <div style.width="{percent(@freed.bytes, @was_alive)}%"></div>
      </div>
      <p>
        if @freed.objects > 0 {
          "{@freed.objects.with_noun("object", "objects")}, "
          "{percent_text(@freed.bytes, @was_alive)} of the {size_text(@was_alive)} that was alive."
        } else if session.cuts.is_empty() {
          "Press the scissors on any reference to see what would go with it."
        } else {
          "Everything that was alive still has a strong route from a root."
        }
      </p>
    </div>
  </section>
}

view Cuts() {
  live lines = cut_lines(session.cuts, () => session.all_bundles)

  <section class="cuts">
    <header>
      <h2 class="caption">"Your cuts ({session.cuts.size.with_commas()})"</h2>
      <button class="ghost small" on.click={session.restore_all()}>"Restore all"</button>
      <button
        class="ghost icon small"
        aria-label="Copy as text"
        data-tip="Copy as text"
        on.click={copy_report()}
      >
        <Icon name={icons.clipboard_copy}/>
      </button>
    </header>
    <ul>
      for line in @lines key line row_height 46 {
        match line {
          :reference(id) => <Row link={reference_facts(session.experiment, id)}/>
          :bundle(field) => <BundleRow
            bundle={bundle_facts(session.experiment, field, session.all_bundles[field])}
          />
        }
      }
    </ul>
  </section>
}

action copy_report() {
  skip if running

  if await Clipboard.write(report(session.experiment, session.all_bundles)) {
    toasts.show("Your cuts were copied.", kind: :success)
  } else {
    toasts.show("This browser wouldn’t copy them.", kind: :error)
  }
}

view Needed() {
  <section class="needed">
    <header><h2 class="caption">"Needed ({session.needed.size.with_commas()})"</h2></header>
    <ul>
      for id in session.needed.keys() key id row_height 46 {
        <Row link={reference_facts(session.experiment, id)}/>
      }
    </ul>
  </section>
}

view Suggestions() {
  live links = biggest_cuts(session.experiment, session.needed)

  if @links.is_empty() { return }
  <section class="suggestions">
    <header><h2 class="caption">"Biggest single cuts"</h2></header>
    <ul>
      for link in @links { <Row link={link}/> }
    </ul>
  </section>
}

view Row(link: ReferenceFacts) {
  <li>
    <Ends from={link.from.name} to={link.to.name} held={:object(link.to.id)}/>
    <CutButton offer={reference_offer(link)}/>
    <MarkButton link={link}/>
  </li>
}

view BundleRow(bundle: BundleFacts) {
  field = bundle.field

  <li class="of-kind">
    <Ends from={kind_title(field.from)} to={kind_title(field.to)} held={:kind(field.to)}/>
    <CutButton offer={bundle_offer(bundle)}/>
  </li>
}

view Ends(from: Str, to: Str, held: Subject) {
  <CenterButton class="plain ends name" subject={held} name={to} data-tip="{from} → {to}">
    <small><ShortName text={from}/>" →"</small>
    <ShortName text={to}/>
  </CenterButton>
}
