// Adds up every object's retained size in one pass, from the leaves of the owners' tree to its top.
import ./forest { is_forest, is_under }
import ./owners { are_owners }
import ./snapshot { ObjectId }
import ./trace { Trace }

part proofs/retained

pub fn retained_sizes(trace: Trace, owners: [ObjectId?]) -> List<Int> {
  proved require are_owners(trace, owners)
  claim result.size == owners.size
  claim every holder, size in result { size == trace.heap.retained_size(holder) }

  var sizes = trace.heap.snapshot.objects.map(object => Int(object.bytes))
  for rank in reverse 0..trace.order.size {
    invariant every holder, size in sizes { size == gathered_size(trace, owners, rank, holder) }

    proof one_more_gathered(trace, owners, rank)
    object = trace.order[rank]
    if owners[object] is some(owner) { sizes[owner] += sizes[object] }
  }

  proof all_gathered(trace, owners)
  sizes
}
