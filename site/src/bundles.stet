// A bundle is all the references that one field of one type makes to another type, so cutting it is
// like clearing that field in the code.
import ./facts { Grip, arrow_text, effect_text, loose_grip }
import ./heap/experiment { Experiment }
import ./heap/heap { Heap }
import ./heap/loss { lost_to }
import ./heap/snapshot { ReferenceId, Snapshot, is_rising }
import ./kinds { kind_title }

// What a bundle's references have in common. `from` and `to` are kinds.
pub data Field { from: Text, to: Text, label: Text, is_weak: Bool }

pub type Bundles = Map<Field, List<ReferenceId>>

// What one press cuts or restores.
pub type Cuttable = reference(ReferenceId) | bundle(Field)

fn field_of(snapshot: Snapshot, id: ReferenceId) -> Field {
  require id < snapshot.references.size

  reference = snapshot.references[id]
  Field {
    from: snapshot.objects[reference.from].kind,
    to: snapshot.objects[reference.to].kind,
    label: if is_index(reference.label) { "[]" } else { reference.label },
    is_weak: reference.is_weak,
  }
}

fn is_index(label: Str) -> Bool {
  digits = label.strip_prefix("[")?.strip_suffix("]") else return false
  digits.bytes.all(byte => byte.is_digit())
}

// They're in the order of their first references.
pub fn find_bundles(snapshot: Snapshot) -> Bundles {
  claim every field, ids in result {
    field.from != field.to and not ids.is_empty() and is_rising(ids) and every id in ids {
      id < snapshot.references.size and field_of(snapshot, id) == field
    }
  }

  claim every id in 0..snapshot.references.size {
    field = field_of(snapshot, id)
    field.from == field.to or (result.get(field) is some(ids) and ids.has(id))
  }

  var bundles: Bundles = Map()
  for id, _ in snapshot.references {
    field = field_of(snapshot, id)
    if field.from != field.to { bundles.get_or_insert(field, []).push(id) }
  }

  bundles
}

// The numbers are of references, and one may be `idle` or `looped` even if it's cut. `saving` is
// what cutting the rest would free.
pub data BundleFacts {
  key field: Field,
  count: Int,
  cut: Int,
  idle: Int,
  looped: Int,
  saving: Int?,
}

pub fn bundle_facts(experiment: Experiment, field: Field, ids: [ReferenceId]) -> BundleFacts {
  claim result.field == field and result.count == ids.size
  claim result.cut == ids.count(id => experiment.is_cut(id))
  claim has_joint_saving(experiment.now.trace.heap, ids, result.saving)

  (references, now) = (experiment.snapshot.references, experiment.now)
  held = ids.filter(id => now.trace.is_alive(references[id].from))
  BundleFacts {
    field,
    count: ids.size,
    cut: ids.count(id => experiment.is_cut(id)),
    idle: ids.size - held.size,
    looped: held.count(id => now.retains(references[id].to, references[id].from)),
    saving: joint_saving(experiment, ids),
  }
}

// With a saving, the cuts free that many bytes, which may be none. Without one, they free no
// object.
spec fn has_joint_saving(heap: Heap, ids: [ReferenceId], saving: Int?) -> Bool {
  every after: Heap {
    if heap.becomes_by(after, ids) {
      heap.freed_size(after) == (saving else 0)
        and (saving is none) == every object in 0..heap.snapshot.objects.size {
          if heap.is_alive(object) { after.is_alive(object) }
        }
    }
  }
}

fn joint_saving(experiment: Experiment, ids: [ReferenceId]) -> Int? {
  claim has_joint_saving(experiment.now.trace.heap, ids, result)

  // A map's keys make thousands of bundles of one, whose savings are known already.
  if ids is [only] {
    return if experiment.now.is_last_hold(only) { experiment.now.saving(only) } else { none }
  }

  lost = lost_to(experiment.now.trace, ids)
  if lost.count > 0 { lost.bytes } else { none }
}

// The bundles that `is_wanted` picks, starting with those that are most worth cutting.
pub fn ranked_bundles(
  experiment: Experiment,
  bundles: Bundles,
  is_wanted: fn(Field) -> Bool,
) -> List<BundleFacts> {
  var found = List<BundleFacts>()
  for field, ids in bundles {
    if is_wanted(field) { found.push(bundle_facts(experiment, field, ids)) }
  }

  found.sort_by(bundle => (bundle.keeps_nothing(), -(bundle.saving else 0), -bundle.count))
  found
}

fn BundleFacts.keeps_nothing(self) -> Bool { @field.is_weak or @idle + @looped == @count }

// One that has both looped and idle references, and no others, counts as looped.
pub fn BundleFacts.grip(self) -> Grip {
  if loose_grip(@field.is_weak, @cut == @count) is some(grip) { return grip }
  if @idle == @count { return :idle }
  if @keeps_nothing() { :looped } else { :strong }
}

pub fn BundleFacts.title(self) -> Text {
  arrow = arrow_text(kind_title(@field.from), kind_title(@field.to), @field.label)
  noun = if @field.is_weak { "weak reference" } else { "reference" }
  "{arrow}, {@count.with_noun(noun, "{noun}s")}"
}

// How many references there are, and how many are cut if that's only some.
pub fn BundleFacts.tally(self) -> Text {
  if @cut == 0 or @cut == @count { return @count.with_noun("reference", "references") }
  "{@cut.with_commas()} of {@count.with_commas()} cut"
}

pub fn BundleFacts.effect(self) -> Text {
  match @grip() {
    :cut => "all cut"
    :cut_weak => "weak, all cut"
    :looped if @idle > 0 => "loops back or dead"
    :strong if @cut > 0 => "{effect_text(:strong, @saving)} more"
    grip => effect_text(grip, @saving)
  }
}
