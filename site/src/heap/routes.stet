// Routes that share no reference each need a cut of their own. So finding as many routes as a plan
// has cuts shows that no plan is smaller, however the two were found.
import ./heap { Heap, held_is_alive, nothing, root_is_alive }
import ./snapshot { ObjectId, ReferenceId }

part proofs/routes

// How many routes to `object` the used references make, leaving out any that are weak or cut. It's
// none if a route starts anywhere but at a root.
pub fn count_routes(heap: Heap, is_used: [Bool], object: ObjectId) -> Int? {
  require object < heap.snapshot.objects.size and is_used.size == heap.snapshot.references.size
  claim if result is some(routes) { heap.needs_cuts(object, routes) }

  // For each object, how many more routes arrive at it than leave it.
  var endings = List.filled(heap.snapshot.objects.size, 0)
  for id, reference in heap.snapshot.references {
    invariant are_endings_cut(heap, endings, id)

    spec earlier = endings
    if is_used[id] and heap.holds(id) {
      endings[reference.from] -= 1
      spec halfway = endings
      endings[reference.to] += 1
      proof one_more_used(heap, id, earlier, halfway, endings)
    }
  }

  for id, candidate in heap.snapshot.objects {
    if endings[id] < 0 and not candidate.is_root { return none }
  }

  proof each_route_needs_a_cut(heap, endings, object)
  endings[object]
}
