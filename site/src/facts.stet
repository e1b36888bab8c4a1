// What the page says about one object or one reference, as plain values for the views to draw.
import fields
import ./heap/analysis { frees_target_or_nothing }
import ./heap/experiment { Experiment, Fate }
import ./heap/heap { Heap }
import ./heap/snapshot { ObjectId, ReferenceId }
import ./text/sizes { size_text }

// Only a living object has a `retained` size.
pub data ObjectFacts {
  key id: ObjectId,
  name: Text,
  kind: Text,
  is_root: Bool,
  fate: Fate,
  bytes: Int,
  retained: Int?,
}

pub ObjectFacts is fields.Fields

// Two kinds of strong reference are never the reason that their target is alive. An idle one has a
// dead holder, and a looped one has a holder that's only alive because the target is.
pub table Grip | is_weak: Bool | is_cut: Bool {
  strong       | false         | false
  weak         | true          | false
  cut          | false         | true
  cut_weak     | true          | true
  idle         | false         | false
  looped       | false         | false
}

// The grip of a reference or a bundle that holds nothing, whatever is alive.
pub table loose_grip(is_weak: Bool, is_cut: Bool) -> Grip? {
  true  | false => :weak
  false | true  => :cut
  true  | true  => :cut_weak
  false | false => none
}

// `saving` is what cutting the reference would free, on top of the cuts that have been made.
pub data ReferenceFacts {
  key id: ReferenceId,
  from: ObjectFacts,
  to: ObjectFacts,
  label: Text,
  grip: Grip,
  saving: Int?,
}

// The object is described as in the snapshot, and its fate and retained size follow the cuts.
pub spec fn ObjectFacts.is_true_of(self, experiment: Experiment) -> Bool {
  object = experiment.snapshot.objects.get(@id) else return false
  now = experiment.now.trace.heap
  @name == object.name
    and @kind == object.kind
    and @is_root == object.is_root
    and @bytes == object.bytes
    and experiment.has_fate(@id, @fate)
    and (@retained is not none) == now.is_alive(@id)
    and if @retained is some(bytes) { bytes == now.retained_size(@id) }
}

pub fn object_facts(experiment: Experiment, id: ObjectId) -> ObjectFacts {
  require id < experiment.snapshot.objects.size
  claim result.id == id and result.is_true_of(experiment)

  object = experiment.snapshot.objects[id]
  fate = experiment.fate(id)
  ObjectFacts {
    id,
    name: object.name,
    kind: object.kind,
    is_root: object.is_root,
    fate,
    bytes: object.bytes,
    retained: if fate is :alive { experiment.now.retained[id] } else { none },
  }
}

// The reference is described as in the snapshot, and its grip and saving follow the cuts.
pub spec fn ReferenceFacts.is_true_of(self, experiment: Experiment) -> Bool {
  reference = experiment.snapshot.references.get(@id) else return false
  @from.id == reference.from
    and @from.is_true_of(experiment)
    and @to.id == reference.to
    and @to.is_true_of(experiment)
    and @label == reference.label
    and @grip.is_weak == reference.is_weak
    and has_grip(experiment.now.trace.heap, @id, @grip)
    and has_saving(experiment.now.trace.heap, @id, @saving)
}

pub spec fn has_grip(heap: Heap, id: ReferenceId, grip: Grip) -> Bool {
  reference = heap.snapshot.references.get(id) else return false
  is_live = heap.holds(id) and heap.is_alive(reference.from)
  match grip {
    :cut => not reference.is_weak and heap.cuts.has(id)
    :cut_weak => reference.is_weak and heap.cuts.has(id)
    :weak => reference.is_weak and not heap.cuts.has(id)
    :idle => heap.holds(id) and not heap.is_alive(reference.from)
    :looped => is_live and heap.retains(reference.to, reference.from)
    :strong => is_live and not heap.retains(reference.to, reference.from)
  }
}

// With a saving, the cut frees the target, all that it retains and nothing else, which may come to
// no bytes. Without one, it frees no object at all.
pub spec fn has_saving(heap: Heap, id: ReferenceId, saving: Int?) -> Bool {
  id < heap.snapshot.references.size and every after: Heap {
    if heap.becomes(after, id) {
      frees_target_or_nothing(heap, after, id, saving is not none)
        and heap.freed_size(after) == (saving else 0)
    }
  }
}

pub fn reference_facts(experiment: Experiment, id: ReferenceId) -> ReferenceFacts {
  require id < experiment.snapshot.references.size
  claim result.id == id and result.is_true_of(experiment)

  // Nobody is told to cut a weak reference, or that there's no point in a cut that would help.
  claim if result.saving is not none { result.grip is :strong }

  reference = experiment.snapshot.references[id]
  ReferenceFacts {
    id,
    from: object_facts(experiment, reference.from),
    to: object_facts(experiment, reference.to),
    label: reference.label,
    grip: grip_of(experiment, id),
    saving: if experiment.now.is_last_hold(id) { experiment.now.saving(id) } else { none },
  }
}

fn grip_of(experiment: Experiment, id: ReferenceId) -> Grip {
  require id < experiment.snapshot.references.size
  claim has_grip(experiment.now.trace.heap, id, result)

  reference = experiment.snapshot.references[id]
  if loose_grip(reference.is_weak, experiment.is_cut(id)) is some(grip) { return grip }
  if experiment.fate(reference.from) is not :alive { return :idle }
  if experiment.now.retains(reference.to, reference.from) { :looped } else { :strong }
}

// An object's shortest chain from a root. For one that's been freed, it's the chain that it had.
pub fn chain_to(experiment: Experiment, object: ObjectId) -> List<ReferenceFacts> {
  require object < experiment.snapshot.objects.size

  spec ids = result.map(link => link.id)
  claim if experiment.has_fate(object, :alive) {
    experiment.now.trace.heap.is_shortest_chain(ids, object)
  }

  claim if experiment.has_fate(object, :freed) {
    experiment.before.trace.heap.is_shortest_chain(ids, object)
  }

  claim if experiment.has_fate(object, :garbage) { result.is_empty() }
  claim every link in result { link.is_true_of(experiment) }
  claim terminates

  analysis = if experiment.fate(object) is :alive { experiment.now } else { experiment.before }
  links = analysis.trace.shortest_chain(object) else return []
  links.map(id => reference_facts(experiment, id))
}

pub fn ReferenceFacts.title(self) -> Text {
  arrow = arrow_text(@from.name, @to.name, @label)
  if @grip.is_weak { "{arrow}, weak" } else { arrow }
}

pub fn ReferenceFacts.effect(self) -> Text { effect_text(@grip, @saving) }

pub fn arrow_text(from: Str, to: Str, label: Str) -> Text {
  if label.is_empty() { "{from} → {to}" } else { "{from} → {to} ({label})" }
}

// What a cut would do, or why there's no point.
pub table effect_text(grip: Grip, saving: Int?) -> Text {
  :strong   | some(bytes) => "frees {size_text(bytes)}"
  :strong   | none        => "frees nothing"
  :weak     | _           => "weak"
  :cut      | _           => "cut"
  :cut_weak | _           => "weak, cut"
  :idle     | _           => "dead holder"
  :looped   | _           => "loops back"
}

// The references to an object, nearest to a root first. This order and the next ignore the cuts, so
// that a reference doesn't move from under the pointer when it's cut.
pub fn holders_of(experiment: Experiment, object: ObjectId) -> List<ReferenceId> {
  require object < experiment.snapshot.objects.size
  claim is_permutation(result, experiment.snapshot.incoming[object])

  experiment.snapshot.incoming[object].sorted_by(id => {
    reference = experiment.snapshot.references[id]
    depth = experiment.before.trace.visits[reference.from]?.depth
    (reference.is_weak, depth is none, depth else 0)
  })
}

// The references from an object, starting with those that hold the most.
pub fn holdings_of(experiment: Experiment, object: ObjectId) -> List<ReferenceId> {
  require object < experiment.snapshot.objects.size
  claim is_permutation(result, experiment.snapshot.outgoing[object])

  experiment.snapshot.outgoing[object].sorted_by(id => {
    reference = experiment.snapshot.references[id]
    (reference.is_weak, -experiment.before.saving(id), -experiment.before.retained[reference.to])
  })
}
