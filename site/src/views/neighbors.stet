// The centered object or type, wired to what holds it on one side and to what it holds on the
// other.
import extra/data_table/pagination
import ../bundles { ranked_bundles }
import ../facts { Grip, ObjectFacts, holders_of, holdings_of, reference_facts }
import ../heap/snapshot { ReferenceId }
import ../kinds { KindFacts, kind_facts, kind_title }
import ../session
import ../text/sizes { size_text }
import ./card { Card }
import ./center_button { CenterButton }
import ./cut_button { CutButton, bundle_offer, grip_classes, reference_offer }

const rows_per_page = 6

table Side | title: Str | no_references: Str      | no_bundles: Str {
  holders  | "Held by"  | "Nothing refers to it." | "No other type refers to it."
  holdings | "Holds"    | "It refers to nothing." | "It refers to no other type."
}

data Wire { grip: Grip, in_chain: Bool = false }

pub view Neighbors(object: ObjectFacts) {
  chain_end = session.experiment.now.trace.visits[object.id]?.via

  <div class="frame">
    <div class="neighbors">
      <ReferenceWing
        side={:holders}
        ids={holders_of(session.experiment, object.id)}
        chain_end={chain_end}
      />
      <Hub object={object}/>
      <ReferenceWing
        side={:holdings}
        ids={holdings_of(session.experiment, object.id)}
        chain_end={chain_end}
      />
    </div>
  </div>
}

view Hub(object: ObjectFacts) {
  <div class="hub is-{object.fate.name}" class.is-root={object.is_root}>
    <strong class="name">{object.name}</strong>
    <CenterButton class="link kind" subject={:kind(object.kind)} name={kind_title(object.kind)}>
      {kind_title(object.kind)}
    </CenterButton>
    <dl>
      <Figure label="Own size" bytes={object.bytes}/>
      if object.retained is some(bytes) { <Figure label="Retains" bytes={bytes}/> }
    </dl>
  </div>
}

pub view KindNeighbors(kind: KindFacts) {
  <div class="frame">
    <div class="neighbors of-kind">
      <BundleWing side={:holders} kind={kind.name}/>
      <KindHub kind={kind}/>
      <BundleWing side={:holdings} kind={kind.name}/>
    </div>
  </div>
}

view KindHub(kind: KindFacts) {
  <div class="hub is-{kind.fate().name}">
    <strong class="name">{kind.title}</strong>
    <dl>
      <dt>"Alive"</dt>
      <dd>{kind.alive.with_commas()}</dd>
      <Figure label="Own size" bytes={kind.bytes}/>
      if kind.retained is some(bytes) { <Figure label="Retains" bytes={bytes}/> }
      <dt>"Freed"</dt>
      <dd>{kind.freed.with_commas()}</dd>
      <dt>"Garbage"</dt>
      <dd>{kind.garbage.with_commas()}</dd>
    </dl>
  </div>
}

view Figure(label: Str, bytes: Int) {
  <dt>{label}</dt>
  <dd tabindex="0" data-tip={bytes.with_noun("byte", "bytes")}>{size_text(bytes)}</dd>
}

fn on_page<T>(items: [T], page: Size) -> [T] {
  items[(page - 1) * rows_per_page..min(page * rows_per_page, items.size)]
}

view ReferenceWing(side: Side, ids: List<ReferenceId>, chain_end: ReferenceId?) {
  var page: Size = 1
  live links = on_page(ids, @page).map(id => reference_facts(session.experiment, id))
  live wires = @links.map(link => Wire { grip: link.grip, in_chain: link.id == chain_end })

  <Wing
    side={side}
    count={ids.size}
    page={edit @page}
    wires={@wires}
    when_empty={side.no_references}
  >
    for link in @links {
      <li class={grip_classes(link.grip)} class.in-chain={link.id == chain_end}>
        <div class="end-object">
          <Card facts={:object(if side is :holders { link.from } else { link.to })}/>
        </div>
        <span class="wire"></span>
        <div class="label"><CutButton offer={reference_offer(link)}/></div>
      </li>
    }
  </Wing>
}

view BundleWing(side: Side, kind: Str) {
  var page: Size = 1
  live ranked = ranked_bundles(
    session.experiment,
    session.all_bundles,
    field => kind == if side is :holders { field.to } else { field.from },
  )
  live shown = on_page(@ranked, @page)
  live wires = @shown.map(bundle => Wire { grip: bundle.grip() })

  <Wing
    side={side}
    count={@ranked.size}
    page={edit @page}
    wires={@wires}
    when_empty={side.no_bundles}
  >
    for bundle in @shown {
      other = if side is :holders { bundle.field.from } else { bundle.field.to }
      <li class={grip_classes(bundle.grip())}>
        <div class="end-object"><Card facts={:kind(kind_facts(session.experiment, other))}/></div>
        <span class="wire"></span>
        <div class="label"><CutButton offer={bundle_offer(bundle)}/></div>
      </li>
    }
  </Wing>
}

// One page of `count` rows.
view Wing(
  side: Side,
  count: Size,
  edit page: Size,
  wires: List<Wire>,
  when_empty: Str,
  children: view(),
) {
  <h3 class="caption {side.name}">"{side.title} ({count.with_commas()})"</h3>
  <div class="wing {side.name}">
    if count == 0 {
      <p>{when_empty}</p>
    } else {
      <ul>children()</ul>
      <Wires wires={wires}/>
    }
  </div>
  if count > rows_per_page {
    <div class="pager {side.name}">
      <pagination.Pagination
        label={side.title}
        page={@page}
        page_count={count.ceil_div(rows_per_page)}
        on.change={@page = Size(value)}
      />
    </div>
  }
}

// A curve from the middle of each row to the hub. A row is two units high, and CSS stretches the
// drawing to fit.
view Wires(wires: List<Wire>) {
  <svg viewBox="0 0 10 {wires.size * 2}" preserveAspectRatio="none" aria-hidden="true">
    // The first row is usually the one in the chain, so it's drawn on top.
    for row, wire in reverse wires key row {
      y = row * 2 + 1
      <path
        class={grip_classes(wire.grip)}
        class.in-chain={wire.in_chain}
        d="M 0 {y} C 5 {y} 3 {wires.size} 9 {wires.size} H 10"
      />
    }
  </svg>
}
