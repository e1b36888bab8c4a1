// Every object, reference and type, to sort, search and filter.
import fields
import extra/data_table { DataTable, FilterOption, column }
import widgets/tabs
import ../facts { Grip, ObjectFacts, object_facts, reference_facts }
import ../heap/experiment { Fate }
import ../kinds { all_kinds }
import ../session
import ../subject { Subject }
import ../text/sizes { percent, size_text }
import ./center_button { CenterButton }
import ./cut_button { CutButton, reference_offer }
import ./mark_button { MarkButton }
import ./short_name { ShortName }

table Listing | title: Str {
  objects     | "Objects"
  references  | "References"
  kinds       | "Types"
}

// A table searches and filters by its rows' fields, so they have to say what the cells do.
type State = root | alive | freed | garbage
data ObjectRow { object: ObjectFacts, state: State }

// The choices in the filter of references.
table Category | title: Str {
  strong       | "Strong"
  weak         | "Weak"
  cut          | "Cut"
  idle         | "Dead holder"
  looped       | "Loops back"
}

// `search_text` is the label, followed by "weak" if it is, so that a search for that word also
// finds those that are filed under Cut.
data ReferenceRow {
  id: Size,
  holder: Text,
  held: Text,
  category: Category,
  search_text: Text,
  saving: Int?,
}

ObjectRow is fields.Fields
ReferenceRow is fields.Fields

table state_of(is_root: Bool, fate: Fate) -> State {
  true | _        => :root
  _    | :alive   => :alive
  _    | :freed   => :freed
  _    | :garbage => :garbage
}

table category_of(grip: Grip) -> Category {
  :strong           => :strong
  :weak             => :weak
  :cut or :cut_weak => :cut
  :idle             => :idle
  :looped           => :looped
}

pub view Tables() {
  var listing = Listing.objects

  <section class="panel tables">
    <tabs.Tabs
      id="listings"
      aria-label="Tables"
      items={Listing.all}
      selected={@listing}
      on.select={@listing = value}
    >
      view label(tab) { {tab.title} }
    </tabs.Tabs>
    <tabs.Panel id="listings">
      match @listing {
        :objects => <Objects/>
        :references => <References/>
        :kinds => <Kinds/>
      }
    </tabs.Panel>
  </section>
}

view Objects() {
  live rows = session.experiment.snapshot.object_ids().map(id => {
    object = object_facts(session.experiment, id)
    ObjectRow { state: state_of(object.is_root, object.fate), object }
  })

  live alive_bytes = session.experiment.total(:alive).bytes
  live columns = [
    column("object.name", "Object"),
    column("object.kind", "Type"),
    column("state", "State", filter: true),
    column("object.bytes", "Own size", searchable: false),
    column("object.retained", "Retains", searchable: false),
  ]
  live table =
    data_table.table(@rows, row => "{row.object.id}", @columns, default_sort: "-object.retained")

  <DataTable table={@table} label="All objects">
    view cell(row, field) {
      match field {
        "object.name" => <Name text={row.object.name} subject={:object(row.object.id)}/>
        "object.kind" => <Kind text={row.object.kind}/>
        "state" => <span
          class="badge"
          class.warning={row.state is :root}
          class.success={row.state is :freed}
        >
          {row.state.name}
        </span>
        "object.bytes" => "{size_text(row.object.bytes)}"
        else => <Retained bytes={row.object.retained} whole={@alive_bytes}/>
      }
    }
  </DataTable>
}

view References() {
  live rows = List.filled_by(session.experiment.snapshot.references.size, id => {
    link = reference_facts(session.experiment, id)
    ReferenceRow {
      id,
      holder: link.from.name,
      held: link.to.name,
      category: category_of(link.grip),
      search_text: if link.grip.is_weak { "{link.label} weak" } else { link.label },
      saving: link.saving,
    }
  })

  live columns = [
    column("holder", "Holder"),
    column("held", "Held", cell_class: "held"),
    column(
      "category",
      "Reference",
      options: Category.all.map(it => FilterOption { value: it.name, label: it.title }),
      also_shows: ["search_text"],
    ),
    column("saving", "Would free", searchable: false),
  ]
  live table = data_table.table(@rows, row => "{row.id}", @columns, default_sort: "-saving")

  <DataTable table={@table} label="All references" empty="This snapshot has no references.">
    view cell(row, field) {
      link = reference_facts(session.experiment, row.id)
      match field {
        "holder" => <Name text={link.from.name} subject={:object(link.from.id)}/>
        "held" => <Name text={link.to.name} subject={:object(link.to.id)}/>
        "category" => <div class="reference">
          <CutButton offer={reference_offer(link)}/><MarkButton link={link}/>
        </div>
        else => "{link.saving.map(size_text) else "–"}"
      }
    }
  </DataTable>
}

view Kinds() {
  live rows = all_kinds(session.experiment)
  live alive_bytes = session.experiment.total(:alive).bytes
  live columns = [
    column("title", "Type"),
    column("alive", "Alive", searchable: false),
    column("bytes", "Own size", searchable: false),
    column("retained", "Retains", searchable: false),
    column("freed", "Freed", searchable: false),
    column("garbage", "Garbage", searchable: false),
  ]
  live table = data_table.table(@rows, row => row.title, @columns, default_sort: "-retained")

  <DataTable table={@table} label="All types">
    view cell(kind, field) {
      match field {
        "title" => <Name text={kind.title} subject={:kind(kind.name)}/>
        "alive" => "{kind.alive.with_commas()}"
        "bytes" => "{size_text(kind.bytes)}"
        "retained" => <Retained bytes={kind.retained} whole={@alive_bytes}/>
        "freed" => "{kind.freed.with_commas()}"
        else => "{kind.garbage.with_commas()}"
      }
    }
  </DataTable>
}

view Name(text: Str, subject: Subject) {
  <CenterButton class="plain name" subject={subject} name={text} data-tip={text}>
    <ShortName text={text}/>
  </CenterButton>
}

view Kind(text: Str) {
  if text.is_empty() { return }
  <span class="kind" tabindex="0" data-tip={text}><ShortName text={text}/></span>
}

view Retained(bytes: Int?, whole: Int) {
  if bytes is some(part) {
    {size_text(part)}
    <span class="bar"><span style.width="{percent(part, whole)}%"></span></span>
  } else {
    "–"
  }
}
