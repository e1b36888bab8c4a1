part of plan

spec fn is_rootless(heap: Heap, is_near: [Bool]) -> Bool {
  is_near.size == heap.snapshot.objects.size
    and every id, object in heap.snapshot.objects { not (object.is_root and is_near[id]) }
}

// Whether `cuts` has every live reference that enters the group.
spec fn closes_group(trace: Trace, is_near: [Bool], cuts: [ReferenceId]) -> Bool {
  is_rootless(trace.heap, is_near) and every id, reference in trace.heap.snapshot.references {
    if trace.is_live_reference(id) and is_near[reference.to] and not is_near[reference.from] {
      cuts.has(id)
    }
  }
}

proof fn chain_stays_outside(
  trace: Trace,
  is_near: [Bool],
  cuts: [ReferenceId],
  after: Heap,
  links: [ReferenceId],
  object: ObjectId,
) {
  require closes_group(trace, is_near, cuts) and trace.heap.can_become(after)
  require every id in cuts { after.cuts.has(id) }
  require after.is_chain(links, object, nothing)
  decreases links.size
  claim trace.rank_of(object) >= 0 and not is_near[object]

  if links.last() is some(last) {
    from = after.snapshot.references[last].from
    chain_stays_outside(trace, is_near, cuts, after, links[..links.size - 1], from)
  }
}

// Whether the group has each of these objects that's alive and isn't a root.
spec fn has_targets(trace: Trace, is_near: [Bool], objects: [ObjectId]) -> Bool {
  is_near.size == trace.heap.snapshot.objects.size and every object in objects {
    if trace.rank_of(object) >= 0 {
      is_near[object] or trace.heap.snapshot.objects[object].is_root
    }
  }
}

proof fn closed_group_is_freed(
  trace: Trace,
  is_near: [Bool],
  cuts: [ReferenceId],
  objects: [ObjectId],
) {
  require closes_group(trace, is_near, cuts) and has_targets(trace, is_near, objects)
  claim trace.heap.are_freed_by(objects, cuts)

  prove every after: Heap {
    if trace.heap.can_become(after) and (every id in cuts { after.cuts.has(id) }) {
      after.keeps_only_roots(objects)
    }
  } by {
    prove every object in objects {
      every chain: Chain {
        if after.is_chain(chain.links, object, nothing) {
          trace.rank_of(object) >= 0 and not is_near[object]
        }
      }
    } by {
      chain_stays_outside(trace, is_near, cuts, after, chain.links, object)
    }
  }
}
