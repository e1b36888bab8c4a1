// What the page says about one object or one reference, as plain values for the views to draw.
import ./heap/experiment { Experiment, Fate }
import ./heap/snapshot { ObjectId, ReferenceId }
import ./text/sizes { size_text }

// Only a living object has a `retained` size.
pub data ObjectFacts {
  key id: ObjectId,
  name: Text,
  kind: Text,
  is_root: Bool,
  fate: Fate,
  bytes: Int,
  retained: Int?,
}

// An idle reference is strong, but holds nothing, since its holder is dead.
pub type Grip = strong | weak | cut | idle

// `saving` is what cutting the reference would free, on top of the cuts that have been made.
pub data ReferenceFacts {
  key id: ReferenceId,
  from: ObjectFacts,
  to: ObjectFacts,
  label: Text,
  grip: Grip,
  saving: Int?,
}

pub fn object_facts(experiment: Experiment, id: ObjectId) -> ObjectFacts {
  object = experiment.snapshot.objects[id]
  fate = experiment.fate(id)
  ObjectFacts {
    id,
    name: object.name,
    kind: object.kind,
    is_root: object.is_root,
    fate,
    bytes: object.bytes,
    retained: if fate is :alive { experiment.now.retained[id] } else { none },
  }
}

pub fn reference_facts(experiment: Experiment, id: ReferenceId) -> ReferenceFacts {
  reference = experiment.snapshot.references[id]
  from = object_facts(experiment, reference.from)
  ReferenceFacts {
    id,
    from,
    to: object_facts(experiment, reference.to),
    label: reference.label,
    grip: grip_of(experiment.is_cut(id), reference.is_weak, from.fate),
    saving: if experiment.now.is_last_hold(id) { experiment.now.saving(id) } else { none },
  }
}

table grip_of(is_cut: Bool, is_weak: Bool, holder: Fate) -> Grip {
  true | _    | _      => :cut
  _    | true | _      => :weak
  _    | _    | :alive => :strong
  _    | _    | _      => :idle
}

// An object's shortest chain from a root. For one that's been freed, it's the chain that it had.
pub fn chain_to(experiment: Experiment, object: ObjectId) -> List<ReferenceFacts> {
  analysis = if experiment.fate(object) is :alive { experiment.now } else { experiment.before }
  links = analysis.trace.shortest_chain(object) else return []
  links.map(id => reference_facts(experiment, id))
}

pub fn ReferenceFacts.title(self) -> Text {
  ends = "{@from.name} → {@to.name}"
  if @label.is_empty() { ends } else { "{ends} ({@label})" }
}

// What cutting the reference would do, or why there's no point.
pub fn ReferenceFacts.effect(self) -> Text {
  match @grip {
    :strong => if @saving is some(bytes) { "frees {size_text(bytes)}" } else { "frees nothing" }
    :weak => "weak"
    :cut => "cut"
    :idle => "dead holder"
  }
}
