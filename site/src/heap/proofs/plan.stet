part of plan

spec fn is_rootless(heap: Heap, is_near: [Bool]) -> Bool {
  is_near.size == heap.snapshot.objects.size
    and every id, object in heap.snapshot.objects { not (object.is_root and is_near[id]) }
}

// Whether `cuts` has every live reference that enters the group.
spec fn closes_group(trace: Trace, is_near: [Bool], cuts: [ReferenceId]) -> Bool {
  is_rootless(trace.heap, is_near) and every id, reference in trace.heap.snapshot.references {
    if trace.is_live_reference(id) and is_near[reference.to] and not is_near[reference.from] {
      cuts.has(id)
    }
  }
}

proof fn chain_stays_outside(
  trace: Trace,
  is_near: [Bool],
  cuts: [ReferenceId],
  after: Heap,
  links: [ReferenceId],
  object: ObjectId,
) {
  require closes_group(trace, is_near, cuts) and trace.heap.can_become(after)
  require every id in cuts { after.cuts.has(id) }
  require after.is_chain(links, object, nothing)
  decreases links.size
  claim trace.rank_of(object) >= 0 and not is_near[object]

  if links.last() is some(last) {
    from = after.snapshot.references[last].from
    chain_stays_outside(trace, is_near, cuts, after, links[..links.size - 1], from)
  }
}

proof fn closed_group_is_freed(
  trace: Trace,
  is_near: [Bool],
  cuts: [ReferenceId],
  object: ObjectId,
) {
  require closes_group(trace, is_near, cuts) and object < is_near.size and is_near[object]
  claim trace.heap.is_freed_by(object, cuts)

  prove every after: Heap {
    if trace.heap.can_become(after) and (every id in cuts { after.cuts.has(id) }) {
      not after.is_alive(object)
    }
  } by {
    prove every chain: Chain { not after.is_chain(chain.links, object, nothing) } by {
      if after.is_chain(chain.links, object, nothing) {
        chain_stays_outside(trace, is_near, cuts, after, chain.links, object)
      }
    }
  }
}
