// What several cuts would free together, which the owners can't tell. A page asks this of hundreds
// of types or thousands of bundles at once, so it only looks at the objects whose shortest chains
// would break.
import ./heap { Heap }
import ./selection { Selection }
import ./snapshot { ReferenceId }
import ./trace { Trace }

pub fn lost_to(trace: Trace, cuts: [ReferenceId]) -> Selection {
  claim identical(result.snapshot, trace.heap.snapshot)
  claim every after: Heap {
    if trace.heap.becomes_by(after, cuts) {
      every object: Int {
        result.has(object) == (trace.heap.is_alive(object) and not after.is_alive(object))
      }
    }
  }

  var lost = Selection(trace.heap.snapshot)
  ways_in = break_chains(trace, cuts, edit lost)
  rescue(trace, cuts, ways_in, edit lost)
  lost
}

// A kind's living members, and all that would be lost if they held nothing.
pub fn retained_by_kind(trace: Trace, kind: Str) -> Selection {
  claim identical(result.snapshot, trace.heap.snapshot)
  claim every object: Int { result.has(object) == trace.heap.kind_retains(kind, object) }
  claim result.bytes == trace.heap.kind_retained_size(kind)

  members = trace.heap.snapshot.members(kind)
  var cuts = List<ReferenceId>()
  for member in members { cuts.extend(trace.heap.snapshot.outgoing[member]) }
  var retained = lost_to(trace, cuts)
  for member in members {
    if trace.is_alive(member) { retained.add(member) }
  }

  retained
}

// Adds each object whose shortest chain has one of the cuts, and returns all the references to
// them.
fn break_chains(trace: Trace, cuts: [ReferenceId], edit lost: Selection) -> List<ReferenceId> {
  snapshot = trace.heap.snapshot
  var pending: List<ReferenceId> = cuts, ways_in = List<ReferenceId>()
  while pending.pop() is some(id) {
    held = snapshot.references[id].to
    if lost.has(held) or trace.visits[held]?.via != id { continue }
    lost.add(held)
    pending.extend(snapshot.outgoing[held])
    ways_in.extend(snapshot.incoming[held])
  }

  ways_in
}

// Takes out each object that has another chain.
fn rescue(
  trace: Trace,
  cuts: [ReferenceId],
  take pending: List<ReferenceId>,
  edit lost: Selection,
) {
  (snapshot, cut) = (trace.heap.snapshot, Set.of(cuts))
  while pending.pop() is some(id) {
    reference = snapshot.references[id]
    if not lost.has(reference.to) or lost.has(reference.from) { continue }
    if cut.has(id) or not trace.is_live_reference(id) { continue }
    lost.remove(reference.to)
    pending.extend(snapshot.outgoing[reference.to])
  }
}
