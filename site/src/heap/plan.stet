// Finds the fewest references to cut to free an object, which is a minimum cut between it and the
// roots.
import graph
import ./snapshot { ObjectId, ReferenceId }
import ./trace { Trace }

// Of the smallest sets, this is the one nearest to the object, which takes the least else with it.
// It's empty for a root, which no cut can free, and for an object that's dead already.
pub fn fewest_cuts(trace: Trace, object: ObjectId) -> List<ReferenceId> {
  snapshot = trace.heap.snapshot
  if snapshot.objects[object].is_root or not trace.is_alive(object) { return [] }

  // The flow runs backward, from the object to one extra node that all the roots drain into.
  links = trace.live_references()
  drain = snapshot.objects.size
  var edges = links.map(id => (Int(snapshot.references[id].to), Int(snapshot.references[id].from)))
  var capacities = List.filled(links.size, u32(1))
  for id, candidate in snapshot.objects {
    if not candidate.is_root { continue }
    edges.push((id, drain))
    capacities.push(u32.max_value())
  }

  network = graph.Network.from_edges(drain + 1, edges) else panic("no reference dangles")
  is_near = network.max_flow(object, drain, capacities).is_source_side
  links.filter(
    id => is_near[snapshot.references[id].to] and not is_near[snapshot.references[id].from]
  )
}
