// What the page says about one object or one reference, as plain values for the views to draw.
import fields
import ./heap/experiment { Experiment, Fate }
import ./heap/snapshot { ObjectId, ReferenceId }
import ./text/sizes { size_text }

// Only a living object has a `retained` size.
pub data ObjectFacts {
  key id: ObjectId,
  name: Text,
  kind: Text,
  is_root: Bool,
  fate: Fate,
  bytes: Int,
  retained: Int?,
}

// Two kinds of strong reference are never the reason that their target is alive. An idle one has a
// dead holder, and a looped one has a holder that's only alive because the target is.
pub type Grip = strong | weak | cut | idle | looped

// `saving` is what cutting the reference would free, on top of the cuts that have been made.
pub data ReferenceFacts {
  key id: ReferenceId,
  from: ObjectFacts,
  to: ObjectFacts,
  label: Text,
  grip: Grip,
  saving: Int?,
}

pub ObjectFacts is fields.Fields
pub ReferenceFacts is fields.Fields

pub fn object_facts(experiment: Experiment, id: ObjectId) -> ObjectFacts {
  object = experiment.snapshot.objects[id]
  fate = experiment.fate(id)
  ObjectFacts {
    id,
    name: object.name,
    kind: object.kind,
    is_root: object.is_root,
    fate,
    bytes: object.bytes,
    retained: if fate is :alive { experiment.now.retained[id] } else { none },
  }
}

pub fn reference_facts(experiment: Experiment, id: ReferenceId) -> ReferenceFacts {
  reference = experiment.snapshot.references[id]
  ReferenceFacts {
    id,
    from: object_facts(experiment, reference.from),
    to: object_facts(experiment, reference.to),
    label: reference.label,
    grip: grip_of(experiment, id),
    saving: if experiment.now.is_last_hold(id) { experiment.now.saving(id) } else { none },
  }
}

fn grip_of(experiment: Experiment, id: ReferenceId) -> Grip {
  reference = experiment.snapshot.references[id]
  if experiment.is_cut(id) { return :cut }
  if reference.is_weak { return :weak }
  if experiment.fate(reference.from) is not :alive { return :idle }
  if experiment.now.retains(reference.to, reference.from) { :looped } else { :strong }
}

// An object's shortest chain from a root. For one that's been freed, it's the chain that it had.
pub fn chain_to(experiment: Experiment, object: ObjectId) -> List<ReferenceFacts> {
  analysis = if experiment.fate(object) is :alive { experiment.now } else { experiment.before }
  links = analysis.trace.shortest_chain(object) else return []
  links.map(id => reference_facts(experiment, id))
}

pub fn ReferenceFacts.title(self) -> Text {
  ends = "{@from.name} → {@to.name}"
  if @label.is_empty() { ends } else { "{ends} ({@label})" }
}

// What cutting the reference would do, or why there's no point.
pub fn ReferenceFacts.effect(self) -> Text {
  match @grip {
    :strong => if @saving is some(bytes) { "frees {size_text(bytes)}" } else { "frees nothing" }
    :weak => "weak"
    :cut => "cut"
    :idle => "dead holder"
    :looped => "loops back"
  }
}

// The references to an object, nearest to a root first. This order and the next ignore the cuts, so
// that a reference doesn't move from under the pointer when it's cut.
pub fn holders_of(experiment: Experiment, object: ObjectId) -> List<ReferenceId> {
  experiment.snapshot.incoming[object].sorted_by(id => {
    reference = experiment.snapshot.references[id]
    depth = experiment.before.trace.visits[reference.from]?.depth
    (reference.is_weak, depth is none, depth else 0)
  })
}

// The references from an object, starting with those that hold the most.
pub fn holdings_of(experiment: Experiment, object: ObjectId) -> List<ReferenceId> {
  experiment.snapshot.outgoing[object].sorted_by(id => {
    reference = experiment.snapshot.references[id]
    (reference.is_weak, -experiment.before.saving(id), -experiment.before.retained[reference.to])
  })
}
