// The centered object or type, wired to what holds it on one side and to what it holds on the
// other.
import extra/data_table/pagination
import ../facts { ObjectFacts, ReferenceFacts, holders_of, holdings_of, reference_facts }
import ../heap/snapshot { ReferenceId }
import ../kinds { KindFacts, kind_title }
import ../session
import ../text/sizes { size_text }
import ./cut_button { CutButton }
import ./object_card { ObjectCard }

const rows_per_page = 6

table Side | title: Str | when_empty: Str {
  holders  | "Held by"  | "Nothing refers to it."
  holdings | "Holds"    | "It refers to nothing."
}

pub view Neighbors(object: ObjectFacts) {
  chain_end = session.experiment.now.trace.visits[object.id]?.via

  <div class="frame">
    <div class="neighbors">
      <Wing side={:holders} ids={holders_of(session.experiment, object.id)} chain_end={chain_end}/>
      <Hub object={object}/>
      <Wing
        side={:holdings}
        ids={holdings_of(session.experiment, object.id)}
        chain_end={chain_end}
      />
    </div>
  </div>
}

view Hub(object: ObjectFacts) {
  <div class="hub is-{object.fate.name}" class.is-root={object.is_root}>
    <strong class="name">{object.name}</strong>
    <button
      class="link kind"
      aria-label="Center type {kind_title(object.kind)}"
      on.click={session.center(:kind(object.kind))}
    >
      {kind_title(object.kind)}
    </button>
    <dl>
      <Figure label="Own size" bytes={object.bytes}/>
      if object.retained is some(bytes) { <Figure label="Retains" bytes={bytes}/> }
    </dl>
  </div>
}

pub view KindNeighbors(kind: KindFacts) {
  <div class="frame">
    <div class="neighbors">
      <KindHub kind={kind}/>
    </div>
  </div>
}

view KindHub(kind: KindFacts) {
  <div class="hub is-{kind.fate().name}">
    <strong class="name">{kind.title}</strong>
    <dl>
      <dt>"Alive"</dt>
      <dd>{kind.alive.with_commas()}</dd>
      <Figure label="Own size" bytes={kind.bytes}/>
      if kind.retained is some(bytes) { <Figure label="Retains" bytes={bytes}/> }
      <dt>"Freed"</dt>
      <dd>{kind.freed.with_commas()}</dd>
      <dt>"Garbage"</dt>
      <dd>{kind.garbage.with_commas()}</dd>
    </dl>
  </div>
}

view Figure(label: Str, bytes: Int) {
  <dt>{label}</dt>
  <dd tabindex="0" data-tip={bytes.with_noun("byte", "bytes")}>{size_text(bytes)}</dd>
}

view Wing(side: Side, ids: List<ReferenceId>, chain_end: ReferenceId?) {
  var page: Size = 1
  live start = (@page - 1) * rows_per_page
  live links = ids[@start..min(@start + rows_per_page, ids.size)].map(
    id => reference_facts(session.experiment, id)
  )

  <h3 class="caption {side.name}">"{side.title} ({ids.size.with_commas()})"</h3>
  <div class="wing {side.name}">
    if ids.is_empty() {
      <p>{side.when_empty}</p>
    } else {
      <ul>
        for link in @links {
          <li class="is-{link.grip.name}" class.in-chain={link.id == chain_end}>
            <div class="end-object">
              <ObjectCard object={if side is :holders { link.from } else { link.to }}/>
            </div>
            <span class="wire"></span>
            <div class="label"><CutButton link={link}/></div>
          </li>
        }
      </ul>
      <Wires links={@links} chain_end={chain_end}/>
    }
  </div>
  if ids.size > rows_per_page {
    <div class="pager {side.name}">
      <pagination.Pagination
        label={side.title}
        page={@page}
        page_count={ids.size.ceil_div(rows_per_page)}
        on.change={@page = Size(value)}
      />
    </div>
  }
}

// A curve from the middle of each row to the hub. A row is two units high, and CSS stretches the
// drawing to fit.
view Wires(links: List<ReferenceFacts>, chain_end: ReferenceId?) {
  <svg viewBox="0 0 10 {links.size * 2}" preserveAspectRatio="none" aria-hidden="true">
    // The first row is usually the one in the chain, so it's drawn on top.
    for row, link in reverse links {
      y = row * 2 + 1
      <path
        class="is-{link.grip.name}"
        class.in-chain={link.id == chain_end}
        d="M 0 {y} C 5 {y} 3 {links.size} 9 {links.size} H 10"
      />
    }
  </svg>
}
