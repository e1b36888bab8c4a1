// Finds what's alive as a garbage collector would, by a breadth-first search from the roots.
import ./heap { Chain, Heap, nothing }
import ./snapshot { ObjectId, ReferenceId }

part proofs/trace

// How the search reached an object. `rank` is its place in the search's order, `depth` is how many
// references it is from a root, and `via` is the last of those.
pub data Visit { rank: Size, depth: Size, via: ReferenceId? }

pub type Trace {
  pub readonly heap: Heap,
  pub readonly order: List<ObjectId>,
  pub readonly visits: List<Visit?>,
}
  claim is_search_tree(@heap, @order, @visits)
  claim has_roots(@heap, @visits, @visits.size)
  claim every id in 0..@heap.snapshot.references.size { is_followed(@heap, @visits, id) }

pub fn Trace.new(heap: Heap) -> Trace {
  claim identical(result.heap, heap)

  var order = List<ObjectId>()
  var visits: List<Visit?> = List.filled(heap.snapshot.objects.size, none)
  for id, object in heap.snapshot.objects {
    invariant is_search_tree(heap, order, visits) and has_roots(heap, visits, id)
    invariant every root in order { root < id and depth_of(visits, root) == 0 }

    if not object.is_root { continue }
    visits[id] = Visit { rank: order.size, depth: 0, via: none }
    order.push(id)
  }

  var done: Size = 0
  while done < order.size {
    invariant is_search_tree(heap, order, visits) and has_roots(heap, visits, visits.size)
    invariant done <= order.size and is_queue(order, visits, done)
    invariant has_followed(heap, visits, done)
    invariant order.size == visits.count(visit => visit is not none)
    decreases visits.size - done

    holder = order[done]
    depth = visits[holder]?.depth else panic("only visited objects are queued")
    for at, id in heap.snapshot.outgoing[holder] {
      invariant is_search_tree(heap, order, visits) and has_roots(heap, visits, visits.size)
      invariant done < order.size and order[done] == holder and depth_of(visits, holder) == depth
      invariant is_queue(order, visits, done)
      invariant has_followed(heap, visits, done)
      invariant every i in 0..at { is_followed(heap, visits, heap.snapshot.outgoing[holder][i]) }
      invariant order.size == visits.count(visit => visit is not none)

      held = heap.snapshot.references[id].to
      if not heap.holds(id) or visits[held] is not none { continue }
      visits[held] = Visit { rank: order.size, depth: depth + 1, via: id }
      order.push(held)
    }

    done += 1
  }

  Trace { heap, order, visits }
}

pub fn Trace.is_alive(self, object: ObjectId) -> Bool {
  require object < @visits.size
  claim result == @heap.is_alive(object)

  proof visited_is_alive(self, object)
  @visits[object] is not none
}

// The references that lead from a root to `object`. A root's chain is empty.
pub fn Trace.shortest_chain(self, object: ObjectId) -> List<ReferenceId>? {
  require object < @visits.size
  claim (result is not none) == @heap.is_alive(object)
  claim if result is some(links) { @heap.is_shortest_chain(links, object) }

  if not @is_alive(object) { return none }
  var backward = List<ReferenceId>(), at = object
  while @visits[at]?.via is some(id) {
    invariant found_chain(self, object) == found_chain(self, at) + backward.reversed()

    backward.push(id)
    at = @heap.snapshot.references[id].from
  }

  proof found_chain_is_shortest(self, object)
  backward.reversed()
}

pub fn Trace.rank(self, object: ObjectId) -> Size {
  claim result == @rank_of(object)

  @visits[object]?.rank else panic("a dead object has no rank")
}

pub fn Trace.depth(self, object: ObjectId) -> Size {
  @visits[object]?.depth else panic("a dead object has no depth")
}

// Whether a reference is strong, uncut and held by something that's alive.
pub fn Trace.is_live_reference(self, id: ReferenceId) -> Bool {
  @heap.holds(id) and @visits[@heap.snapshot.references[id].from] is not none
}

pub spec fn are_live_references(trace: Trace, links: [ReferenceId]) -> Bool {
  (every id in links { trace.is_live_reference(id) })
    and every id in 0..trace.heap.snapshot.references.size {
      if trace.is_live_reference(id) { links.has(id) }
    }
}

// Those that are nearest to the roots come first.
pub fn Trace.live_references(self) -> List<ReferenceId> {
  claim are_live_references(self, result)

  var links = List<ReferenceId>()
  for id, _ in @heap.snapshot.references {
    if @is_live_reference(id) { links.push(id) }
  }

  links.sort_by(id => @rank(@heap.snapshot.references[id].from))
  links
}
