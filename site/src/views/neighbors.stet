// The centered object or type, wired to what holds it on one side and to what it holds on the
// other.
import ../bundles { BundleFacts, ranked_bundles }
import ../facts { ObjectFacts, holders_of, holdings_of, reference_facts }
import ../heap/snapshot { ObjectId, ReferenceId }
import ../kinds { KindFacts, kind_facts, kind_title }
import ../session
import ../subject { Subject }
import ../subject_facts { SubjectFacts }
import ../text/sizes { size_text }
import ./card { Card }
import ./center_button { CenterButton }
import ./cut_button { CutButton, Offer, bundle_offer, grip_classes, reference_offer }
import ./paging { Pager, paging }

const rows_per_page = 6

table Side | title: Str | no_references: Str      | no_bundles: Str {
  holders  | "Held by"  | "Nothing refers to it." | "No other type refers to it."
  holdings | "Holds"    | "It refers to nothing." | "It refers to no other type."
}

// A reference or a bundle, and what's at its far end from the hub.
data Row { offer: Offer, neighbor: SubjectFacts, in_chain: Bool = false }

pub view Neighbors(centered: SubjectFacts) {
  <div class="frame">
    <div class="neighbors" class.of-kind={centered is :kind(_)}>
      <Wing side={:holders} subject={centered.subject()}/>
      <div class="hub is-{centered.fate().name}" class.is-root={centered.is_root()}>
        <strong class="name">{centered.title()}</strong>
        match centered {
          :object(object) => <ObjectFigures object={object}/>
          :kind(kind) => <KindFigures kind={kind}/>
        }
      </div>
      <Wing side={:holdings} subject={centered.subject()}/>
    </div>
  </div>
}

view ObjectFigures(object: ObjectFacts) {
  <CenterButton class="link kind" subject={:kind(object.kind)} name={kind_title(object.kind)}>
    {kind_title(object.kind)}
  </CenterButton>
  <dl><Sizes own={object.bytes} retained={object.retained}/></dl>
}

view KindFigures(kind: KindFacts) {
  <dl>
    <dt>"Alive"</dt>
    <dd>{kind.alive.with_commas()}</dd>
    <Sizes own={kind.bytes} retained={kind.retained}/>
    <dt>"Freed"</dt>
    <dd>{kind.freed.with_commas()}</dd>
    <dt>"Garbage"</dt>
    <dd>{kind.garbage.with_commas()}</dd>
  </dl>
}

view Sizes(own: Int, retained: Int?) {
  <Figure label="Own size" bytes={own}/>
  if retained is some(bytes) { <Figure label="Retains" bytes={bytes}/> }
}

view Figure(label: Str, bytes: Int) {
  <dt>{label}</dt>
  <dd tabindex="0" data-tip={bytes.with_noun("byte", "bytes")}>{size_text(bytes)}</dd>
}

// One side of the hub, which has an object's references or a type's bundles.
view Wing(side: Side, subject: Subject) {
  match subject {
    :object(object) => <Rows
      side={side}
      items={references_on(side, object)}
      row_of={id => reference_row(side, object, id)}
      when_empty={side.no_references}
    />
    :kind(kind) => <Rows
      side={side}
      items={bundles_on(side, kind)}
      row_of={bundle => bundle_row(side, bundle)}
      when_empty={side.no_bundles}
    />
  }
}

fn references_on(side: Side, object: ObjectId) -> List<ReferenceId> {
  match side {
    :holders => holders_of(session.experiment, object)
    :holdings => holdings_of(session.experiment, object)
  }
}

fn reference_row(side: Side, object: ObjectId, id: ReferenceId) -> Row {
  link = reference_facts(session.experiment, id)
  Row {
    offer: reference_offer(link),
    neighbor: :object(if side is :holders { link.from } else { link.to }),
    in_chain: id == session.experiment.now.trace.visits[object]?.via,
  }
}

fn bundles_on(side: Side, kind: Str) -> List<BundleFacts> {
  ranked_bundles(session.experiment, session.all_bundles, field => {
    kind == if side is :holders { field.to } else { field.from }
  })
}

fn bundle_row(side: Side, bundle: BundleFacts) -> Row {
  other = if side is :holders { bundle.field.from } else { bundle.field.to }
  Row { offer: bundle_offer(bundle), neighbor: :kind(kind_facts(session.experiment, other)) }
}

// There may be thousands of items, so only those on the page are made into rows.
view Rows<T: Copy + Owned>(side: Side, items: List<T>, row_of: fn(T) -> Row, when_empty: Str) {
  live pages = paging(items.size, rows_per_page)
  live rows = items[@pages.start..@pages.end].map(item => row_of(item))

  <h3 class="caption {side.name}">"{side.title} ({items.size.with_commas()})"</h3>
  <div class="wing {side.name}">
    if items.is_empty() {
      <p>{when_empty}</p>
    } else {
      <ul>
        for row in @rows key row.offer.target {
          <li class={grip_classes(row.offer.grip)} class.in-chain={row.in_chain}>
            <div class="end-object"><Card facts={row.neighbor}/></div>
            <span class="wire"></span>
            <div class="label"><CutButton offer={row.offer}/></div>
          </li>
        }
      </ul>
      <Wires rows={@rows}/>
    }
  </div>
  <Pager class="pager {side.name}" pages={@pages} label={side.title}/>
}

// A curve from the middle of each row to the hub. A row is two units high, and CSS stretches the
// drawing to fit.
view Wires(rows: List<Row>) {
  <svg viewBox="0 0 10 {rows.size * 2}" preserveAspectRatio="none" aria-hidden="true">
    // The first row is usually the one in the chain, so it's drawn on top.
    for at, row in reverse rows key at {
      y = at * 2 + 1
      <path
        class={grip_classes(row.offer.grip)}
        class.in-chain={row.in_chain}
        d="M 0 {y} C 5 {y} 3 {rows.size} 9 {rows.size} H 10"
      />
    }
  </svg>
}
