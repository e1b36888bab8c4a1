part of heap

pub proof fn root_is_alive(heap: Heap, object: ObjectId, avoided: Int) {
  require object < heap.snapshot.objects.size and heap.snapshot.objects[object].is_root
  claim heap.is_alive_without(object, avoided) == (object != avoided)

  prove object == avoided or heap.is_chain(Chain { links: [] }.links, object, avoided)
}

// Whatever a living object holds is alive too.
pub proof fn held_is_alive(heap: Heap, id: ReferenceId, avoided: Int) {
  require heap.holds(id)

  spec reference = heap.snapshot.references[id]
  claim if heap.is_alive_without(reference.from, avoided) and reference.to != avoided {
    heap.is_alive_without(reference.to, avoided)
  }

  prove every chain: Chain {
    if heap.is_chain(chain.links, reference.from, avoided) and reference.to != avoided {
      heap.is_alive_without(reference.to, avoided)
    }
  } by {
    prove heap.is_chain(Chain { links: chain.links + [id] }.links, reference.to, avoided)
  }
}

proof fn chain_was_there(heap: Heap, after: Heap, links: [ReferenceId], object: Int) {
  require heap.can_become(after) and after.is_chain(links, object, nothing)
  decreases links.size
  claim heap.is_chain(links, object, nothing)

  if links.last() is some(last) {
    chain_was_there(heap, after, links[..links.size - 1], after.snapshot.references[last].from)
  }
}

pub proof fn cuts_revive_nothing(heap: Heap, after: Heap, object: Int) {
  require heap.can_become(after)
  claim if after.is_alive(object) { heap.is_alive(object) }

  prove every chain: Chain {
    if after.is_chain(chain.links, object, nothing) { heap.is_alive(object) }
  } by {
    chain_was_there(heap, after, chain.links, object)
  }
}
