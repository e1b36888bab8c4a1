part of trace

spec fn depth_of(visits: [Visit?], object: Int) -> Int {
  if 0 <= object < visits.size and visits[object] is some(visit) { visit.depth } else { -1 }
}

// The object is a root, or is held by one that was visited earlier and is one step nearer to a
// root.
spec fn is_justified(heap: Heap, visits: [Visit?], object: Int, visit: Visit) -> Bool {
  require 0 <= object < visits.size and visits.size == heap.snapshot.objects.size

  id = visit.via else return heap.snapshot.objects[object].is_root and visit.depth == 0
  heap.holds(id)
    and heap.snapshot.references[id].to == object
    and visits[heap.snapshot.references[id].from] is some(holder)
    and holder.rank < visit.rank
    and holder.depth + 1 == visit.depth
}

spec fn is_search_tree(heap: Heap, order: [ObjectId], visits: [Visit?]) -> Bool {
  visits.size == heap.snapshot.objects.size
    and (every rank, object in order {
      object < visits.size and visits[object] is some(visit) and visit.rank == rank
    })
    and every object in 0..visits.size {
      if visits[object] is some(visit) {
        visit.rank < order.size
          and order[visit.rank] == object
          and is_justified(heap, visits, object, visit)
      }
    }
}

spec fn has_roots(heap: Heap, visits: [Visit?], count: Int) -> Bool {
  every id, object in heap.snapshot.objects {
    if id < count and object.is_root { depth_of(visits, id) == 0 }
  }
}

spec fn is_followed(heap: Heap, visits: [Visit?], id: ReferenceId) -> Bool {
  if not heap.holds(id) { return true }
  reference = heap.snapshot.references[id]
  depth_of(visits, reference.from) < 0
    or 0 <= depth_of(visits, reference.to) <= depth_of(visits, reference.from) + 1
}

spec fn has_followed(heap: Heap, visits: [Visit?], done: Int) -> Bool {
  require visits.size == heap.snapshot.objects.size

  every id, reference in heap.snapshot.references {
    if visits[reference.from] is some(visit) and visit.rank < done { is_followed(heap, visits, id) }
  }
}

// Depths never fall along the queue, and rise by at most one past its head.
spec fn is_queue(order: [ObjectId], visits: [Visit?], head: Size) -> Bool {
  every j in 0..order.size {
    (every i in 0..j { depth_of(visits, order[i]) <= depth_of(visits, order[j]) })
      and if head < order.size {
        depth_of(visits, order[j]) <= depth_of(visits, order[head]) + 1
      }
  }
}

// An object's place in the search's order, or -1 if it's dead.
pub spec fn Trace.rank_of(self, object: Int) -> Int {
  if 0 <= object < @visits.size and @visits[object] is some(visit) { visit.rank } else { -1 }
}

spec fn found_chain(trace: Trace, object: ObjectId) -> [ReferenceId] {
  require trace.rank_of(object) >= 0
  decreases trace.rank_of(object)

  id = trace.visits[object]?.via else return []
  found_chain(trace, trace.heap.snapshot.references[id].from) + [id]
}

// The chain that the search found touches only objects that it had visited by then.
proof fn found_chain_avoids(trace: Trace, object: ObjectId, avoided: Int) {
  require trace.rank_of(object) >= 0
  require not 0 <= trace.rank_of(avoided) <= trace.rank_of(object)
  decreases trace.rank_of(object)
  claim trace.heap.is_chain(found_chain(trace, object), object, avoided)
  claim found_chain(trace, object).size == depth_of(trace.visits, object)

  if trace.visits[object]?.via is some(id) {
    found_chain_avoids(trace, trace.heap.snapshot.references[id].from, avoided)
  }
}

proof fn no_chain_is_shorter(trace: Trace, links: [ReferenceId], object: Int, avoided: Int) {
  require trace.heap.is_chain(links, object, avoided)
  decreases links.size
  claim 0 <= depth_of(trace.visits, object) <= links.size

  if links.last() is some(id) {
    no_chain_is_shorter(
      trace,
      links[..links.size - 1],
      trace.heap.snapshot.references[id].from,
      avoided,
    )
  }
}

proof fn found_chain_is_shortest(trace: Trace, object: ObjectId) {
  require trace.rank_of(object) >= 0
  claim trace.heap.is_chain(found_chain(trace, object), object, nothing)
  claim every other: Chain {
    if trace.heap.is_chain(other.links, object, nothing) {
      found_chain(trace, object).size <= other.links.size
    }
  } by {
    no_chain_is_shorter(trace, other.links, object, nothing)
  }

  found_chain_avoids(trace, object, nothing)
}

// An object doesn't depend on one that's dead, or that the search came to later.
pub proof fn is_alive_without_later(trace: Trace, object: ObjectId, avoided: Int) {
  require trace.rank_of(object) >= 0
  require not 0 <= trace.rank_of(avoided) <= trace.rank_of(object)
  claim trace.heap.is_alive_without(object, avoided)

  found_chain_avoids(trace, object, avoided)
}

pub proof fn avoiding_is_visited(trace: Trace, object: ObjectId, avoided: Int) {
  claim if trace.heap.is_alive_without(object, avoided) { trace.rank_of(object) >= 0 }

  prove every chain: Chain {
    if trace.heap.is_chain(chain.links, object, avoided) { trace.rank_of(object) >= 0 }
  } by {
    no_chain_is_shorter(trace, chain.links, object, avoided)
  }
}

pub proof fn visited_is_alive(trace: Trace, object: ObjectId) {
  claim trace.heap.is_alive(object) == (trace.rank_of(object) >= 0)

  if trace.rank_of(object) >= 0 { is_alive_without_later(trace, object, nothing) }
  avoiding_is_visited(trace, object, nothing)
}
