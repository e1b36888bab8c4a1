// What several cuts would free together, which the owners can't tell. A page asks this of hundreds
// of types or thousands of bundles at once, so it only looks at the objects whose shortest chains
// would break.
import ./heap { Chain, Heap, nothing }
import ./selection { Selection }
import ./snapshot { ObjectId, ReferenceId, Snapshot }
import ./trace { Trace, visited_is_alive }

part proofs/loss

// Whether `lost` has just the objects and bytes that are alive in `heap`, and not in `after`.
pub spec fn is_all_freed(heap: Heap, after: Heap, lost: Selection) -> Bool {
  lost.bytes == heap.freed_size(after) and every object in 0..heap.snapshot.objects.size {
    lost.has(object) == (heap.is_alive(object) and not after.is_alive(object))
  }
}

pub fn lost_to(trace: Trace, cuts: [ReferenceId]) -> Selection {
  claim is_loss(trace.heap, cuts, result)
  claim every after: Heap {
    if trace.heap.becomes_by(after, cuts) { is_all_freed(trace.heap, after, result) }
  } by {
    loss_is_freed(trace.heap, after, cuts, result)
  }

  // This says it again without chains. No root is lost, and nor is anything that's still held.
  spec snapshot = trace.heap.snapshot
  claim every id, object in snapshot.objects { not (object.is_root and result.has(id)) }
  claim every id, reference in snapshot.references {
    if result.has(reference.to)
        and trace.rank_of(reference.from) >= 0
        and not result.has(reference.from) {
      reference.is_weak or trace.heap.cuts.has(id) or cuts.has(id)
    }
  }

  (broken, ways_in) = break_chains(trace, cuts)
  lost = rescue(trace, cuts, broken, ways_in)
  proof sealed_is_lost(trace, cuts, lost)
  lost
}

// A kind's living members, and all that would be lost if they held nothing.
pub fn retained_by_kind(trace: Trace, kind: Str) -> Selection {
  claim identical(result.snapshot, trace.heap.snapshot)
  claim every object in 0..trace.visits.size {
    result.has(object) == trace.heap.kind_retains(kind, object)
  }

  claim result.bytes == trace.heap.kind_retained_size(kind)

  heap = trace.heap
  members = heap.snapshot.members(kind)
  cuts = holdings_of_kind(heap.snapshot, kind)
  var retained = lost_to(trace, cuts)
  spec lost = retained
  for at, member in members {
    invariant identical(retained.snapshot, heap.snapshot)
    invariant every object in 0..trace.visits.size {
      retained.has(object)
        == (lost.has(object) or (members[..at].has(object) and heap.is_alive(object)))
    }

    if trace.is_alive(member) { retained.add(member) }
  }

  prove every object in 0..trace.visits.size {
    retained.has(object) == heap.kind_retains(kind, object)
  } by {
    outliving_is_surviving(heap, kind, cuts, object)
  }

  retained
}

fn holdings_of_kind(snapshot: Snapshot, kind: Str) -> List<ReferenceId> {
  claim are_holdings(snapshot, kind, result)

  members = snapshot.members(kind)
  var ids = List<ReferenceId>()
  for at, member in members {
    invariant every id: ReferenceId {
      ids.has(id)
        == (id < snapshot.references.size and members[..at].has(snapshot.references[id].from))
    }

    ids.extend(snapshot.outgoing[member])
  }

  ids
}

// The objects whose shortest chains have one of the cuts, and all the references to them.
fn break_chains(trace: Trace, cuts: [ReferenceId]) -> (Selection, List<ReferenceId>) {
  claim could_be_lost(trace, result.0) and others_survive(trace, cuts, result.0)
  claim every id, reference in trace.heap.snapshot.references {
    if result.0.has(reference.to) { result.1.has(id) }
  }

  snapshot = trace.heap.snapshot
  var lost = Selection(snapshot), pending: List<ReferenceId> = cuts, ways_in = List<ReferenceId>()
  while pending.pop() is some(id) {
    invariant could_be_lost(trace, lost)
    invariant every other in 0..snapshot.references.size {
      if is_unnoticed(trace, cuts, lost, other) { pending.has(other) }
    }

    invariant every other, reference in snapshot.references {
      if lost.has(reference.to) { ways_in.has(other) }
    }

    held = snapshot.references[id].to
    if lost.has(held) or trace.visits[held]?.via != id { continue }
    lost.add(held)
    pending.extend(snapshot.outgoing[held])
    ways_in.extend(snapshot.incoming[held])
  }

  prove every object in 0..trace.visits.size {
    if trace.rank_of(object) >= 0 and not lost.has(object) { trace.heap.survives(object, cuts) }
  } by {
    unbroken_survives(trace, cuts, lost, object)
  }

  (lost, ways_in)
}

// Takes out each object that has another chain.
fn rescue(
  trace: Trace,
  cuts: [ReferenceId],
  take lost: Selection,
  take pending: List<ReferenceId>,
) -> Selection {
  proved require could_be_lost(trace, lost) and others_survive(trace, cuts, lost)
  proved require every id, reference in trace.heap.snapshot.references {
    if lost.has(reference.to) { pending.has(id) }
  }

  claim is_sealed(trace, cuts, result) and others_survive(trace, cuts, result)

  (snapshot, cut) = (trace.heap.snapshot, Set.of(cuts))
  while pending.pop() is some(id) {
    invariant could_be_lost(trace, lost) and others_survive(trace, cuts, lost)
    invariant every other in 0..snapshot.references.size {
      if is_way_in(trace, cuts, lost, other) { pending.has(other) }
    }

    reference = snapshot.references[id]
    if not lost.has(reference.to) or lost.has(reference.from) { continue }
    if cut.has(id) or not trace.is_live_reference(id) { continue }
    proof held_survives(trace.heap, cuts, id)
    lost.remove(reference.to)
    pending.extend(snapshot.outgoing[reference.to])
  }

  lost
}
