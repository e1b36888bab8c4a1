// Finds the fewest references to cut to free some objects, which is a minimum cut between them and
// the roots.
import graph
import ./heap { Chain, Heap, nothing }
import ./loss { lost_to }
import ./routes { count_routes }
import ./snapshot { ObjectId, ReferenceId }
import ./trace { Trace, are_live_references }

part proofs/plan

// If needed references alone lead from a root to one of the objects, no other cuts can free them
// all.
pub type Plan = cut(List<ReferenceId>) | pinned(ObjectId)

pub fn Plan.cuts(self) -> List<ReferenceId> {
  if self is :cut(ids) { ids } else { [] }
}

// Of the smallest sets, this is the one nearest to the objects, which takes the least else with
// them. It leaves out roots, which no cut can free, and objects that are dead already.
pub fn fewest_cuts(trace: Trace, objects: [ObjectId], needed: Set<ReferenceId>) -> Plan {
  require objects.all(object => object < trace.heap.snapshot.objects.size)
  claim if result is :cut(ids) { trace.heap.are_freed_by(objects, ids) }
  claim if result is :cut(ids) { ids.is_empty() == trace.heap.keeps_only_roots(objects) }

  // It only gives up if no cuts of the other references would do.
  claim if result is :pinned(object) {
    objects.has(object)
      and not trace.heap.snapshot.objects[object].is_root
      and trace.heap.is_pinned(object, needed)
  }

  // These two hold because the answer is checked before it's returned.
  claim every id in result.cuts() { not needed.has(id) }
  claim if result is :cut(ids) { trace.heap.takes_cuts(objects, needed, ids.size) }

  // Nobody is sent to cut a reference that's weak, is cut already or has a dead holder.
  claim every id in result.cuts() { trace.is_live_reference(id) }

  snapshot = trace.heap.snapshot
  targets = objects.filter(id => trace.is_alive(id) and not snapshot.objects[id].is_root)
  if targets.is_empty() {
    proof closed_group_is_freed(trace, List.filled(snapshot.objects.size, false), [], objects)
    return :cut([])
  }

  links = trace.live_references()
  if find_pinned(trace, links, targets, needed) is some(object) { return :pinned(object) }

  // The flow runs backward, from an extra node that feeds the targets to one that the roots drain
  // into. Only an edge that may be cut has a limit.
  (drain, spring) = (snapshot.objects.size, snapshot.objects.size + 1)
  var edges = links.map(id => (Int(snapshot.references[id].to), Int(snapshot.references[id].from)))
  for target in targets { edges.push((spring, target)) }
  for id, candidate in snapshot.objects {
    if candidate.is_root { edges.push((id, drain)) }
  }

  capacities = List.filled_by(edges.size, edge => {
    if edge < links.size and not needed.has(links[edge]) { u32(1) } else { u32.max_value() }
  })

  network = graph.Network.from_edges(spring + 1, edges) else panic("no reference dangles")
  flow = network.max_flow(spring, drain, capacities)

  // The source's side has the targets and no root already, but nothing is proved about the library.
  wanted = Set.of(targets)
  is_near = List.filled_by(
    drain,
    id => wanted.has(id) or (flow.is_source_side[id] and not snapshot.objects[id].is_root),
  )
  cuts = ways_in(trace, links, is_near, objects)
  if cuts.any(id => needed.has(id)) { panic("a minimum cut only has edges with a limit") }

  var uses = List.filled(snapshot.references.size, u32(0))
  for edge, id in links { uses[id] = flow.edge_flows[edge] }
  routes =
    count_routes(trace.heap, uses, objects, needed) else panic("a flow starts only at a root")
  if routes != cuts.size { panic("a maximum flow has a route for each cut") }
  :cut(cuts)
}

// The first of some living objects that would outlast cutting every reference that isn't needed.
fn find_pinned(
  trace: Trace,
  links: [ReferenceId],
  targets: [ObjectId],
  needed: Set<ReferenceId>,
) -> ObjectId? {
  proved require are_live_references(trace, links)
  proved require every id in targets { id < trace.visits.size and trace.heap.is_alive(id) }
  claim if result is some(object) { targets.has(object) and trace.heap.is_pinned(object, needed) }

  if needed.is_empty() { return none }
  others = links.filter(id => not needed.has(id))
  lost = lost_to(trace, others)
  survivor = try targets.first_where(id => not lost.has(id))
  proof survivor_is_pinned(trace, others, needed, survivor)
  survivor
}

// The live references into a group of objects that has no root. Cutting them frees all its members.
fn ways_in(
  trace: Trace,
  links: [ReferenceId],
  is_near: [Bool],
  objects: [ObjectId],
) -> List<ReferenceId> {
  proved require are_live_references(trace, links) and is_rootless(trace.heap, is_near)
  proved require has_targets(trace, is_near, objects)
  claim trace.heap.are_freed_by(objects, result)
  claim every id in result { trace.is_live_reference(id) }

  references = trace.heap.snapshot.references
  cuts = links.filter(id => is_near[references[id].to] and not is_near[references[id].from])
  proof closed_group_is_freed(trace, is_near, cuts, objects)
  cuts
}
