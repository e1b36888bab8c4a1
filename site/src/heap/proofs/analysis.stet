part of analysis

// Whether `other` holds the same object as `id`, and is itself held without that object's help.
spec fn is_other_way_in(heap: Heap, id: ReferenceId, other: ReferenceId) -> Bool {
  require id < heap.snapshot.references.size

  target = heap.snapshot.references[id].to
  other != id
    and heap.holds(other)
    and heap.snapshot.references[other].to == target
    and heap.is_alive_without(heap.snapshot.references[other].from, target)
}

// A chain that avoids the target can't have the reference that's cut.
proof fn detour_survives(
  heap: Heap,
  after: Heap,
  id: ReferenceId,
  links: [ReferenceId],
  object: Int,
) {
  require id < heap.snapshot.references.size and heap.becomes(after, id)
  require heap.is_chain(links, object, heap.snapshot.references[id].to)
  decreases links.size
  claim after.is_chain(links, object, nothing)

  if links.last() is some(last) {
    detour_survives(heap, after, id, links[..links.size - 1], heap.snapshot.references[last].from)
  }
}

proof fn unretained_survives(heap: Heap, after: Heap, id: ReferenceId, object: Int) {
  require id < heap.snapshot.references.size and heap.becomes(after, id)

  spec target = heap.snapshot.references[id].to
  claim if heap.is_alive_without(object, target) { after.is_alive(object) }

  prove every chain: Chain {
    if heap.is_chain(chain.links, object, target) { after.is_alive(object) }
  } by {
    detour_survives(heap, after, id, chain.links, object)
  }
}

// If the reference held nothing, or its target survives the cut, then everything does.
proof fn all_survives(
  trace: Trace,
  after: Heap,
  id: ReferenceId,
  links: [ReferenceId],
  object: ObjectId,
) {
  require id < trace.heap.snapshot.references.size and trace.heap.becomes(after, id)
  require not trace.is_live_reference(id) or after.is_alive(trace.heap.snapshot.references[id].to)
  require trace.heap.is_chain(links, object, nothing)
  decreases links.size
  claim after.is_alive(object) and trace.rank_of(object) >= 0

  if links.last() is some(last) {
    all_survives(trace, after, id, links[..links.size - 1], after.snapshot.references[last].from)
    if last != id { held_is_alive(after, last, nothing) }
  }
}

spec fn is_only_way_in(heap: Heap, id: ReferenceId) -> Bool {
  id < heap.snapshot.references.size
    and not heap.snapshot.objects[heap.snapshot.references[id].to].is_root
    and every other in 0..heap.snapshot.references.size { not is_other_way_in(heap, id, other) }
}

// Once the only way in is cut, no chain touches the target.
proof fn only_detours_survive(
  heap: Heap,
  after: Heap,
  id: ReferenceId,
  links: [ReferenceId],
  object: Int,
) {
  require is_only_way_in(heap, id) and heap.becomes(after, id)
  require after.is_chain(links, object, nothing)
  decreases links.size
  claim heap.is_chain(links, object, heap.snapshot.references[id].to)

  if links.last() is some(last) {
    from = heap.snapshot.references[last].from
    only_detours_survive(heap, after, id, links[..links.size - 1], from)
  }
}

spec fn is_last(trace: Trace, id: ReferenceId) -> Bool {
  require id < trace.heap.snapshot.references.size

  references = trace.heap.snapshot.references
  target = references[id].to
  trace.visits[target]?.via == id and every other in trace.heap.snapshot.incoming[target] {
    other == id
      or not trace.is_live_reference(other)
      or trace.heap.retains(target, references[other].from)
  }
}

proof fn last_cut_frees_target(trace: Trace, after: Heap, id: ReferenceId, object: ObjectId) {
  require id < trace.heap.snapshot.references.size and trace.heap.becomes(after, id)
  require is_last(trace, id)

  spec target = trace.heap.snapshot.references[id].to
  claim (trace.heap.is_alive(object) and not after.is_alive(object))
    == trace.heap.retains(target, object)

  visited_is_alive(trace, target)
  prove every other, reference in trace.heap.snapshot.references {
    not is_other_way_in(trace.heap, id, other)
  } by {
    avoiding_is_visited(trace, reference.from, target)
  }

  unretained_survives(trace.heap, after, id, object)
  prove every chain: Chain {
    if after.is_chain(chain.links, object, nothing) { trace.heap.is_alive_without(object, target) }
  } by {
    only_detours_survive(trace.heap, after, id, chain.links, object)
  }
}

proof fn target_survives(trace: Trace, after: Heap, id: ReferenceId) {
  require trace.is_live_reference(id) and trace.heap.becomes(after, id) and not is_last(trace, id)

  spec references = trace.heap.snapshot.references
  spec target = references[id].to
  claim after.is_alive(target)

  prove every other in 0..references.size {
    if is_other_way_in(trace.heap, id, other) { after.is_alive(target) }
  } by {
    unretained_survives(trace.heap, after, id, references[other].from)
    held_is_alive(after, other, nothing)
  }

  prove every other in trace.heap.snapshot.incoming[target] {
    other == id
      or not trace.is_live_reference(other)
      or trace.heap.retains(target, references[other].from)
      or is_other_way_in(trace.heap, id, other)
  }

  if trace.visits[target]?.via is some(via) {
    is_alive_without_later(trace, references[via].from, target)
  } else {
    root_is_alive(after, target, nothing)
  }
}

proof fn other_cut_frees_nothing(trace: Trace, after: Heap, id: ReferenceId, object: ObjectId) {
  require id < trace.heap.snapshot.references.size and trace.heap.becomes(after, id)
  require not is_last(trace, id)
  claim if trace.heap.is_alive(object) { after.is_alive(object) }

  if trace.is_live_reference(id) { target_survives(trace, after, id) }
  prove every chain: Chain {
    if trace.heap.is_chain(chain.links, object, nothing) { after.is_alive(object) }
  } by {
    all_survives(trace, after, id, chain.links, object)
  }
}

proof fn cut_frees_target_or_nothing(trace: Trace, after: Heap, id: ReferenceId, was_last: Bool) {
  require id < trace.heap.snapshot.references.size and trace.heap.becomes(after, id)
  require was_last == is_last(trace, id)
  claim frees_target_or_nothing(trace.heap, after, id, was_last)

  prove every object in 0..trace.visits.size {
    (trace.heap.is_alive(object) and not after.is_alive(object))
      == (was_last and trace.heap.retains(trace.heap.snapshot.references[id].to, object))
  } by {
    if was_last {
      last_cut_frees_target(trace, after, id, object)
    } else {
      other_cut_frees_nothing(trace, after, id, object)
    }
  }
}
