// Routes that share only needed references each take a cut of their own. So finding as many routes
// as a plan has cuts shows that no plan is smaller, however the two were found.
import ./heap { Heap, held_is_alive, nothing, root_is_alive }
import ./snapshot { ObjectId, ReferenceId }

part proofs/routes

// How many routes the used references make to those `objects` that aren't roots, leaving out any
// that are weak or cut. `uses` says how many routes take each reference. It's none if a route
// starts anywhere but at a root, or if two share a reference that isn't needed.
pub fn count_routes(
  heap: Heap,
  uses: [u32],
  objects: [ObjectId],
  needed: Set<ReferenceId>,
) -> Int? {
  require uses.size == heap.snapshot.references.size
  claim if result is some(routes) { heap.takes_cuts(objects, needed, routes) }

  // For each object, how many more routes arrive at it than leave it.
  var endings = List.filled(heap.snapshot.objects.size, 0)
  for id, reference in heap.snapshot.references {
    // Each route so far that ends among the dead has taken a cut of its own.
    invariant are_endings_cut(heap, needed, endings, id)

    spec earlier = endings
    if heap.holds(id) {
      if uses[id] > 1 and not needed.has(id) { return none }
      endings[reference.from] -= uses[id]
      spec halfway = endings
      endings[reference.to] += uses[id]
      proof one_more_used(heap, needed, id, uses[id], earlier, halfway, endings)
    }
  }

  wanted = Set.of(objects)
  var routes = 0
  for id, candidate in heap.snapshot.objects {
    invariant are_among_dead_endings(heap, needed, endings, objects, routes, id)

    proof if candidate.is_root { root_is_always_alive(heap, id) }
    if candidate.is_root { continue }
    if endings[id] < 0 { return none }
    if wanted.has(id) { routes += endings[id] }
  }

  routes
}
