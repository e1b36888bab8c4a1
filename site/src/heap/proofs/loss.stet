part of loss

spec fn could_be_lost(trace: Trace, lost: Selection) -> Bool {
  identical(lost.snapshot, trace.heap.snapshot) and every object in 0..trace.visits.size {
    if lost.has(object) { trace.visits[object]?.via is not none }
  }
}

// Whether the reference ends a shortest chain that's broken, though its target isn't lost yet.
spec fn is_unnoticed(trace: Trace, cuts: [ReferenceId], lost: Selection, id: ReferenceId) -> Bool {
  reference = trace.heap.snapshot.references.get(id) else return false
  trace.visits[reference.to]?.via == id
    and (cuts.has(id) or lost.has(reference.from))
    and not lost.has(reference.to)
}

// Whether the reference would still lead to a lost object, from one that isn't.
spec fn is_way_in(trace: Trace, cuts: [ReferenceId], lost: Selection, id: ReferenceId) -> Bool {
  reference = trace.heap.snapshot.references.get(id) else return false
  trace.is_live_reference(id)
    and not cuts.has(id)
    and lost.has(reference.to)
    and not lost.has(reference.from)
}

spec fn others_survive(trace: Trace, cuts: [ReferenceId], lost: Selection) -> Bool {
  every object in 0..trace.visits.size {
    if trace.rank_of(object) >= 0 and not lost.has(object) { trace.heap.survives(object, cuts) }
  }
}

proof fn held_survives(heap: Heap, cuts: [ReferenceId], id: ReferenceId) {
  require heap.holds(id) and not cuts.has(id)

  spec reference = heap.snapshot.references[id]
  claim if heap.survives(reference.from, cuts) { heap.survives(reference.to, cuts) }

  prove every chain: Chain {
    if heap.is_chain(chain.links, reference.from, nothing)
        and (every link in chain.links { not cuts.has(link) }) {
      heap.survives(reference.to, cuts)
    }
  } by {
    spec longer = Chain { links: chain.links + [id] }
    prove heap.is_chain(longer.links, reference.to, nothing)
    prove every link in longer.links { not cuts.has(link) }
  }
}

proof fn unbroken_survives(trace: Trace, cuts: [ReferenceId], lost: Selection, object: ObjectId) {
  require every id in 0..trace.heap.snapshot.references.size {
    not is_unnoticed(trace, cuts, lost, id)
  }

  require trace.rank_of(object) >= 0 and not lost.has(object)
  decreases trace.rank_of(object)
  claim trace.heap.survives(object, cuts)

  if trace.visits[object]?.via is some(id) {
    unbroken_survives(trace, cuts, lost, trace.heap.snapshot.references[id].from)
    held_survives(trace.heap, cuts, id)
  } else {
    prove trace.heap.is_chain(Chain { links: [] }.links, object, nothing)
  }
}

spec fn is_sealed(trace: Trace, cuts: [ReferenceId], lost: Selection) -> Bool {
  could_be_lost(trace, lost)
    and every id in 0..trace.heap.snapshot.references.size { not is_way_in(trace, cuts, lost, id) }
}

proof fn uncut_chain_stays_outside(
  trace: Trace,
  cuts: [ReferenceId],
  lost: Selection,
  links: [ReferenceId],
  object: Int,
) {
  require is_sealed(trace, cuts, lost) and trace.heap.is_chain(links, object, nothing)
  require every id in links { not cuts.has(id) }
  decreases links.size
  claim trace.rank_of(object) >= 0 and not lost.has(object)

  if links.last() is some(last) {
    from = trace.heap.snapshot.references[last].from
    uncut_chain_stays_outside(trace, cuts, lost, links[..links.size - 1], from)
  }
}

spec fn is_loss(heap: Heap, cuts: [ReferenceId], lost: Selection) -> Bool {
  identical(lost.snapshot, heap.snapshot) and every object in 0..heap.snapshot.objects.size {
    lost.has(object) == (heap.is_alive(object) and not heap.survives(object, cuts))
  }
}

proof fn sealed_is_lost(trace: Trace, cuts: [ReferenceId], lost: Selection) {
  require is_sealed(trace, cuts, lost) and others_survive(trace, cuts, lost)
  claim is_loss(trace.heap, cuts, lost)

  prove every object in 0..trace.visits.size {
    lost.has(object) == (trace.heap.is_alive(object) and not trace.heap.survives(object, cuts))
  } by {
    visited_is_alive(trace, object)
    prove every chain: Chain {
      if trace.heap.is_chain(chain.links, object, nothing)
          and (every id in chain.links { not cuts.has(id) }) {
        not lost.has(object)
      }
    } by {
      uncut_chain_stays_outside(trace, cuts, lost, chain.links, object)
    }
  }
}

proof fn uncut_chains_remain(
  heap: Heap,
  after: Heap,
  cuts: [ReferenceId],
  links: [ReferenceId],
  object: Int,
) {
  require heap.becomes_by(after, cuts)
  decreases links.size
  claim after.is_chain(links, object, nothing)
    == (heap.is_chain(links, object, nothing) and every id in links { not cuts.has(id) })

  if links.last() is some(last) and heap.snapshot.references.get(last) is some(reference) {
    uncut_chains_remain(heap, after, cuts, links[..links.size - 1], reference.from)
  }
}

proof fn survivor_is_alive(heap: Heap, after: Heap, cuts: [ReferenceId], object: Int) {
  require heap.becomes_by(after, cuts)
  claim after.is_alive(object) == heap.survives(object, cuts)

  prove every chain: Chain {
    after.is_chain(chain.links, object, nothing)
      == (heap.is_chain(chain.links, object, nothing)
        and every id in chain.links { not cuts.has(id) })
  } by {
    uncut_chains_remain(heap, after, cuts, chain.links, object)
  }
}

proof fn loss_is_freed(heap: Heap, after: Heap, cuts: [ReferenceId], lost: Selection) {
  require is_loss(heap, cuts, lost) and heap.becomes_by(after, cuts)
  claim is_all_freed(heap, after, lost)

  prove every object in 0..heap.snapshot.objects.size {
    lost.has(object) == (heap.is_alive(object) and not after.is_alive(object))
  } by {
    survivor_is_alive(heap, after, cuts, object)
  }
}

proof fn outliving_is_surviving(heap: Heap, kind: Str, cuts: [ReferenceId], object: Int) {
  require are_holdings(heap.snapshot, kind, cuts)
  claim heap.outlives_kind(object, kind)
    == (heap.survives(object, cuts) and not heap.is_member(object, kind))
}

spec fn are_holdings(snapshot: Snapshot, kind: Str, ids: [ReferenceId]) -> Bool {
  every id: ReferenceId {
    ids.has(id)
      == (id < snapshot.references.size
        and snapshot.objects[snapshot.references[id].from].kind == kind)
  }
}
