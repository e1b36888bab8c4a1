// Finds the fewest references to cut to free an object, which is a minimum cut between it and the
// roots.
import graph
import ./heap { Chain, Heap, nothing }
import ./routes { count_routes }
import ./snapshot { ObjectId, ReferenceId }
import ./trace { Trace, are_live_references }

part proofs/plan

// Of the smallest sets, this is the one nearest to the object, which takes the least else with it.
// It's empty for a root, which no cut can free, and for an object that's dead already.
pub fn fewest_cuts(trace: Trace, object: ObjectId) -> List<ReferenceId> {
  require object < trace.heap.snapshot.objects.size
  claim if trace.heap.is_alive(object) and not trace.heap.snapshot.objects[object].is_root {
    trace.heap.is_freed_by(object, result)
  } else {
    result.is_empty()
  }

  // This one holds because the answer is checked before it's returned.
  claim trace.heap.needs_cuts(object, result.size)

  // Nobody is sent to cut a reference that's weak, is cut already or has a dead holder.
  claim every id in result { trace.is_live_reference(id) }

  snapshot = trace.heap.snapshot
  if snapshot.objects[object].is_root or not trace.is_alive(object) { return [] }

  // The flow runs backward, from the object to one extra node that all the roots drain into.
  links = trace.live_references()
  drain = snapshot.objects.size
  var edges = links.map(id => (Int(snapshot.references[id].to), Int(snapshot.references[id].from)))
  var capacities = List.filled(links.size, u32(1))
  for id, candidate in snapshot.objects {
    if not candidate.is_root { continue }
    edges.push((id, drain))
    capacities.push(u32.max_value())
  }

  network = graph.Network.from_edges(drain + 1, edges) else panic("no reference dangles")
  flow = network.max_flow(object, drain, capacities)

  // The source's side has the object and no root already, but nothing is proved about the library.
  is_near = List.filled_by(
    drain,
    id => id == object or (flow.is_source_side[id] and not snapshot.objects[id].is_root),
  )
  cuts = ways_in(trace, links, is_near, object)

  var is_used = List.filled(snapshot.references.size, false)
  for edge, id in links { is_used[id] = flow.edge_flows[edge] > 0 }
  routes = count_routes(trace.heap, is_used, object) else panic("a flow starts only at a root")
  if routes != cuts.size { panic("a maximum flow has a route for each cut") }
  cuts
}

// The live references into a group of objects that has no root. Cutting them frees any member.
fn ways_in(
  trace: Trace,
  links: [ReferenceId],
  is_near: [Bool],
  object: ObjectId,
) -> List<ReferenceId> {
  proved require are_live_references(trace, links) and is_rootless(trace.heap, is_near)
  proved require object < is_near.size and is_near[object]
  claim trace.heap.is_freed_by(object, result)
  claim every id in result { trace.is_live_reference(id) }

  references = trace.heap.snapshot.references
  cuts = links.filter(id => is_near[references[id].to] and not is_near[references[id].from])
  proof closed_group_is_freed(trace, is_near, cuts, object)
  cuts
}
