// Routes that share no reference each need a cut of their own. So finding as many routes as a plan
// has cuts shows that no plan is smaller, however the two were found.
import ./heap { Heap, held_is_alive, nothing, root_is_alive }
import ./snapshot { ObjectId, ReferenceId }

part proofs/routes

// How many routes the used references make to those `objects` that aren't roots, leaving out any
// that are weak or cut. It's none if a route starts anywhere but at a root.
pub fn count_routes(heap: Heap, is_used: [Bool], objects: [ObjectId]) -> Int? {
  require is_used.size == heap.snapshot.references.size
  claim if result is some(routes) { heap.needs_cuts(objects, routes) }

  // For each object, how many more routes arrive at it than leave it.
  var endings = List.filled(heap.snapshot.objects.size, 0)
  for id, reference in heap.snapshot.references {
    invariant are_endings_cut(heap, endings, id)

    spec earlier = endings
    if is_used[id] and heap.holds(id) {
      endings[reference.from] -= 1
      spec halfway = endings
      endings[reference.to] += 1
      proof one_more_used(heap, id, earlier, halfway, endings)
    }
  }

  wanted = Set.of(objects)
  var routes = 0
  for id, candidate in heap.snapshot.objects {
    invariant are_among_dead_endings(heap, endings, objects, routes, id)

    proof if candidate.is_root { root_is_always_alive(heap, id) }
    if candidate.is_root { continue }
    if endings[id] < 0 { return none }
    if wanted.has(id) { routes += endings[id] }
  }

  routes
}
