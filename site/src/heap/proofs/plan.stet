part of plan

spec fn is_rootless(heap: Heap, is_near: [Bool]) -> Bool {
  is_near.size == heap.snapshot.objects.size
    and every id, object in heap.snapshot.objects { not (object.is_root and is_near[id]) }
}

// Whether `cuts` has every live reference that enters the group.
spec fn closes_group(trace: Trace, is_near: [Bool], cuts: [ReferenceId]) -> Bool {
  is_rootless(trace.heap, is_near) and every id, reference in trace.heap.snapshot.references {
    if trace.is_live_reference(id) and is_near[reference.to] and not is_near[reference.from] {
      cuts.has(id)
    }
  }
}

proof fn chain_stays_outside(
  trace: Trace,
  is_near: [Bool],
  cuts: [ReferenceId],
  after: Heap,
  links: [ReferenceId],
  object: ObjectId,
) {
  require closes_group(trace, is_near, cuts) and trace.heap.can_become(after)
  require every id in cuts { after.cuts.has(id) }
  require after.is_chain(links, object, nothing)
  decreases links.size
  claim trace.rank_of(object) >= 0 and not is_near[object]

  if links.last() is some(last) {
    from = after.snapshot.references[last].from
    chain_stays_outside(trace, is_near, cuts, after, links[..links.size - 1], from)
  }
}

// Whether the group has each of these objects that's alive and isn't a root.
spec fn has_targets(trace: Trace, is_near: [Bool], objects: [ObjectId]) -> Bool {
  is_near.size == trace.heap.snapshot.objects.size and every object in objects {
    if trace.rank_of(object) >= 0 {
      is_near[object] or trace.heap.snapshot.objects[object].is_root
    }
  }
}

proof fn closed_group_is_freed(
  trace: Trace,
  is_near: [Bool],
  cuts: [ReferenceId],
  objects: [ObjectId],
) {
  require closes_group(trace, is_near, cuts) and has_targets(trace, is_near, objects)
  claim trace.heap.are_freed_by(objects, cuts)

  prove every after: Heap {
    if trace.heap.can_become(after) and (every id in cuts { after.cuts.has(id) }) {
      after.keeps_only_roots(objects)
    }
  } by {
    prove every object in objects {
      every chain: Chain {
        if after.is_chain(chain.links, object, nothing) {
          trace.rank_of(object) >= 0 and not is_near[object]
        }
      }
    } by {
      chain_stays_outside(trace, is_near, cuts, after, chain.links, object)
    }
  }
}

// Whether `others` has every live reference that isn't needed.
spec fn has_all_others(trace: Trace, others: [ReferenceId], needed: Set<ReferenceId>) -> Bool {
  every id in 0..trace.heap.snapshot.references.size {
    if trace.is_live_reference(id) { needed.has(id) or others.has(id) }
  }
}

proof fn needed_chain_stays(
  trace: Trace,
  others: [ReferenceId],
  needed: Set<ReferenceId>,
  after: Heap,
  links: [ReferenceId],
  object: ObjectId,
) {
  require has_all_others(trace, others, needed) and trace.heap.spares(after, needed)
  require trace.heap.is_chain(links, object, nothing) and every id in links { not others.has(id) }
  decreases links.size
  claim trace.rank_of(object) >= 0 and after.is_chain(links, object, nothing)

  if links.last() is some(last) {
    from = after.snapshot.references[last].from
    needed_chain_stays(trace, others, needed, after, links[..links.size - 1], from)
  }
}

proof fn survivor_is_pinned(
  trace: Trace,
  others: [ReferenceId],
  needed: Set<ReferenceId>,
  object: ObjectId,
) {
  require has_all_others(trace, others, needed) and trace.heap.survives(object, others)
  claim trace.heap.is_pinned(object, needed)

  prove every after: Heap {
    every chain: Chain {
      if trace.heap.spares(after, needed)
          and trace.heap.is_chain(chain.links, object, nothing)
          and (every id in chain.links { not others.has(id) }) {
        after.is_alive(object)
      }
    }
  } by {
    needed_chain_stays(trace, others, needed, after, chain.links, object)
  }
}
