// All that the page knows about one heap: what's alive, what retains it, and what each cut would
// free.
import ./forest { are_shortcuts, climbs_to, find_shortcuts }
import ./heap { Chain, Heap, held_is_alive, nothing, root_is_alive }
import ./owners { are_owners, find_owners }
import ./retained { retained_sizes }
import ./snapshot { ObjectId, ReferenceId }
import ./trace { Trace, avoiding_is_visited, is_alive_without_later, visited_is_alive }

part proofs/analysis

pub type Analysis {
  pub readonly trace: Trace,
  pub readonly owners: List<ObjectId?>,
  pub readonly retained: List<Int>,
  shortcuts: List<ObjectId>,
}
  claim are_shortcuts(@trace, @owners, @shortcuts)
  claim are_owners(@trace, @owners) and @retained.size == @owners.size
  claim every object, size in @retained { size == @trace.heap.retained_size(object) }

pub fn Analysis.new(heap: Heap) -> Analysis {
  claim identical(result.trace.heap, heap)

  trace = Trace(heap)
  owners = find_owners(trace)
  retained = retained_sizes(trace, owners)
  shortcuts = find_shortcuts(trace, owners)
  Analysis { trace, owners, retained, shortcuts }
}

pub fn Analysis.retains(self, holder: ObjectId, object: ObjectId) -> Bool {
  require holder < @owners.size and object < @owners.size
  claim result == @trace.heap.retains(holder, object)

  climbs_to(@trace, @owners, @shortcuts, object, holder)
}

// Whether cutting just this reference would free its target, and so all that its target retains.
// Any other cut frees nothing.
pub fn Analysis.is_last_hold(self, id: ReferenceId) -> Bool {
  require id < @trace.heap.snapshot.references.size
  claim every after: Heap {
    if @trace.heap.becomes(after, id) { frees_target_or_nothing(@trace.heap, after, id, result) }
  } by {
    cut_frees_target_or_nothing(@trace, after, id, result)
  }

  spec reference = @trace.heap.snapshot.references[id]
  claim if result {
    @trace.heap.holds(id)
      and @trace.heap.is_alive(reference.from)
      and not @trace.heap.retains(reference.to, reference.from)
  } by {
    is_alive_without_later(@trace, reference.from, reference.to)
  }

  references = @trace.heap.snapshot.references
  target = references[id].to
  @trace.visits[target]?.via == id and @trace.heap.snapshot.incoming[target].all(other => {
    other == id or not @trace.is_live_reference(other) or @retains(target, references[other].from)
  })
}

pub spec fn frees_target_or_nothing(
  heap: Heap,
  after: Heap,
  id: ReferenceId,
  is_last: Bool,
) -> Bool {
  require id < heap.snapshot.references.size

  every object in 0..heap.snapshot.objects.size {
    (heap.is_alive(object) and not after.is_alive(object))
      == (is_last and heap.retains(heap.snapshot.references[id].to, object))
  }
}

// How many bytes cutting just this reference would free.
pub fn Analysis.saving(self, id: ReferenceId) -> Int {
  require id < @trace.heap.snapshot.references.size
  claim every after: Heap {
    if @trace.heap.becomes(after, id) { result == @trace.heap.freed_size(after) }
  }

  if @is_last_hold(id) { @retained[@trace.heap.snapshot.references[id].to] } else { 0 }
}
