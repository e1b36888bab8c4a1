// What the page says about a type of object, as plain values for the views to draw.
import fields
import ./heap/experiment { Experiment, Fate }
import ./heap/loss { retained_by_kind }
import ./heap/snapshot { ObjectId }

const no_kind = "(no type)"

// The counts are of members. `alive` includes the `roots`, and `bytes` are the living members' own.
pub data KindFacts {
  name: Text,
  key title: Text,
  alive: Int,
  roots: Int,
  freed: Int,
  garbage: Int,
  bytes: Int,
  retained: Int?,
}

pub KindFacts is fields.Fields

// A kind is alive for as long as any member is.
pub fn KindFacts.fate(self) -> Fate {
  if @alive > 0 { :alive } else if @freed > 0 { :freed } else { :garbage }
}

// No two kinds share a title, since a snapshot can't have one with both a space and a quote in it.
pub fn kind_title(kind: Str) -> Text {
  if kind.is_empty() { return no_kind }
  if kind == no_kind { "\"{kind}\"" } else { kind }
}

pub fn kind_facts(experiment: Experiment, kind: Str) -> KindFacts {
  spec now = experiment.now.trace.heap
  spec ids = experiment.snapshot.members(kind)
  claim result.name == kind
  claim result.alive == ids.count(id => experiment.has_fate(id, :alive))
  claim result.roots == ids.count(id => experiment.snapshot.objects.get(id)?.is_root == true)
  claim result.freed == ids.count(id => experiment.has_fate(id, :freed))
  claim result.garbage == ids.count(id => experiment.has_fate(id, :garbage))
  claim result.bytes == ids.sum(id => now.bytes_if(id, now.is_alive(id)))
  claim (result.retained is none) == (result.alive == 0)
  claim if result.retained is some(bytes) { bytes == now.kind_retained_size(kind) }

  (objects, members) = (experiment.snapshot.objects, experiment.snapshot.members(kind))
  alive = members.count(id => experiment.fate(id) is :alive)
  KindFacts {
    name: kind,
    title: kind_title(kind),
    alive,
    roots: members.count(id => objects[id].is_root),
    freed: members.count(id => experiment.fate(id) is :freed),
    garbage: members.count(id => experiment.fate(id) is :garbage),
    bytes: members.sum(id => if experiment.fate(id) is :alive { objects[id].bytes } else { 0 }),
    retained: if alive > 0 { retained_by_kind(experiment.now.trace, kind).bytes } else { none },
  }
}

// Those that retain the most come first, and those with none alive come last.
pub fn all_kinds(experiment: Experiment) -> List<KindFacts> {
  experiment.snapshot.kinds
    .map((kind, _) => kind_facts(experiment, kind))
    .sorted_by(kind => -(kind.retained else -1))
}

// A kind's members, ordered in the same way.
pub fn members_by_size(experiment: Experiment, kind: Str) -> List<ObjectId> {
  claim is_permutation(result, experiment.snapshot.members(kind))

  experiment.snapshot.members(kind).sorted_by(id => {
    if experiment.fate(id) is :alive { -experiment.now.retained[id] } else { 1 }
  })
}
