// Every object and every reference, to sort, search and filter.
import extra/data_table { DataTable, column }
import widgets/tabs
import ../facts { ObjectFacts, object_facts, reference_facts }
import ../session
import ../text/sizes { percent, size_text }
import ./cut_button { CutButton }

table Listing | title: Str {
  objects     | "Objects"
  references  | "References"
}

pub view Tables() {
  var listing = Listing.objects

  <section class="panel tables">
    <tabs.Tabs
      id="listings"
      aria-label="Tables"
      items={Listing.all}
      selected={@listing}
      on.select={@listing = value}
    >
      view label(tab) { {tab.title} }
    </tabs.Tabs>
    <tabs.Panel id="listings">
      match @listing {
        :objects => <Objects/>
        :references => <References/>
      }
    </tabs.Panel>
  </section>
}

view Objects() {
  live rows =
    session.experiment.snapshot.object_ids().map(id => object_facts(session.experiment, id))
  live alive_bytes = session.experiment.total(:alive).bytes
  live columns = [
    column("name", "Object"),
    column("kind", "Type"),
    column("fate", "State", filter: true),
    column("bytes", "Own size", searchable: false),
    column("retained", "Retains", searchable: false),
  ]
  live table = data_table.table(@rows, row => "{row.id}", @columns, default_sort: "-retained")

  <DataTable table={@table} label="All objects">
    view cell(object, field) {
      match field {
        "name" => <Name object={object}/>
        "kind" => "{object.kind}"
        "fate" if object.is_root => <span class="badge warning">"root"</span>
        "fate" => <span class="badge" class.success={object.fate is :freed}>
          {object.fate.name}
        </span>
        "bytes" => "{size_text(object.bytes)}"
        else => <Retained bytes={object.retained} whole={@alive_bytes}/>
      }
    }
  </DataTable>
}

view References() {
  live rows = List.filled_by(
    session.experiment.snapshot.references.size,
    id => reference_facts(session.experiment, id),
  )
  live columns = [
    column("from.name", "Holder"),
    column("to.name", "Held"),
    column("grip", "Reference", filter: true, also_shows: ["label"]),
    column("saving", "Would free", searchable: false),
  ]
  live table = data_table.table(@rows, row => "{row.id}", @columns, default_sort: "-saving")

  <DataTable table={@table} label="All references" empty="This snapshot has no references.">
    view cell(link, field) {
      match field {
        "from.name" => <Name object={link.from}/>
        "to.name" => <Name object={link.to}/>
        "grip" => <div class="reference"><CutButton link={link}/></div>
        else => "{link.saving.map(size_text) else "–"}"
      }
    }
  </DataTable>
}

view Name(object: ObjectFacts) {
  <button class="plain name" aria-label="Center {object.name}" on.click={session.center(object.id)}>
    <span class="clipped">{object.name}</span>
  </button>
}

view Retained(bytes: Int?, whole: Int) {
  if bytes is some(part) {
    {size_text(part)}
    <span class="bar"><span style.width="{percent(part, whole)}%"></span></span>
  } else {
    "–"
  }
}
