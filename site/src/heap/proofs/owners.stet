part of owners

// Whatever retains both objects retains `candidate`.
spec fn has_shared_retainers(heap: Heap, first: Int, second: Int, candidate: ObjectId?) -> Bool {
  every holder in 0..heap.snapshot.objects.size {
    if heap.retains(holder, first) and heap.retains(holder, second) {
      candidate is some(object) and heap.retains(holder, object)
    }
  }
}

// A guess may be too low, but it never skips past something that retains the object.
spec fn is_fair_owner(trace: Trace, object: Int, guess: ObjectId?) -> Bool {
  require 0 <= object < trace.visits.size

  (if guess is some(owner) {
    0 <= trace.rank_of(owner) < trace.rank_of(object)
      and not trace.heap.snapshot.objects[object].is_root
  })
    and every holder in 0..trace.visits.size {
      if holder != object and trace.heap.retains(holder, object) {
        guess is some(owner) and trace.heap.retains(holder, owner)
      }
    }
}

spec fn is_fair_guess(trace: Trace, owners: [ObjectId?]) -> Bool {
  owners.size == trace.visits.size
    and every object in 0..owners.size { is_fair_owner(trace, object, owners[object]) }
}

// Each move makes this smaller, so the moves come to an end.
spec fn room_to_rise(trace: Trace, owners: [ObjectId?]) -> Int {
  claim result >= 0

  owners.sum(guess => if guess is some(owner) { trace.rank_of(owner) + 1 } else { 0 })
}

// The reference doesn't go round its target's owner.
spec fn is_settled(trace: Trace, owners: [ObjectId?], id: ReferenceId) -> Bool {
  require owners.size == trace.visits.size

  reference = trace.heap.snapshot.references.get(id) else return true
  if owners[reference.to] is some(owner) { is_under(trace, owners, reference.from, owner) }
}

// What retains an object also retains each living object that holds it.
proof fn retainers_retain_holder(trace: Trace, id: ReferenceId) {
  require trace.is_live_reference(id)

  spec reference = trace.heap.snapshot.references[id]
  claim every holder in 0..trace.visits.size {
    if holder != reference.to and trace.heap.retains(holder, reference.to) {
      trace.heap.retains(holder, reference.from)
    }
  } by {
    held_is_alive(trace.heap, id, holder)
  }

  visited_is_alive(trace, reference.from)
}

proof fn first_guess_is_fair(trace: Trace, object: ObjectId) {
  require object < trace.visits.size
  claim if trace.visits[object]?.via is some(id) {
    is_fair_owner(trace, object, trace.heap.snapshot.references[id].from)
  } else {
    is_fair_owner(trace, object, none)
  }

  visited_is_alive(trace, object)
  if trace.visits[object]?.via is some(id) {
    retainers_retain_holder(trace, id)
  } else if trace.rank_of(object) >= 0 {
    prove every holder in 0..trace.visits.size {
      holder == object or trace.heap.is_alive_without(object, holder)
    } by {
      root_is_alive(trace.heap, object, holder)
    }
  }
}

proof fn retained_is_under(trace: Trace, owners: [ObjectId?], object: ObjectId, holder: ObjectId) {
  require is_fair_guess(trace, owners) and object < owners.size and holder < owners.size
  require trace.heap.retains(holder, object)
  decreases trace.rank_of(object) + 1
  claim is_under(trace, owners, object, holder)

  if object != holder and owners[object] is some(owner) {
    retained_is_under(trace, owners, owner, holder)
  }
}

// Anything on the way up to `above` that retained `other` would have it under `above` too.
proof fn jump_skips_no_shared_retainer(
  trace: Trace,
  owners: [ObjectId?],
  object: ObjectId,
  other: ObjectId,
  above: ObjectId,
) {
  require is_fair_guess(trace, owners) and object < owners.size and other < owners.size
  require is_under(trace, owners, object, above) and not is_under(trace, owners, other, above)
  decreases trace.rank_of(object) + 1
  claim has_shared_retainers(trace.heap, object, other, above)

  if trace.heap.retains(object, other) {
    retained_is_under(trace, owners, other, object)
    under_is_transitive(trace, owners, other, object, above)
  }

  if object != above and owners[object] is some(owner) {
    jump_skips_no_shared_retainer(trace, owners, owner, other, above)
  }
}

spec fn is_settled_guess(trace: Trace, owners: [ObjectId?]) -> Bool {
  is_fair_guess(trace, owners) and every id in 0..trace.heap.snapshot.references.size {
    if trace.is_live_reference(id) { is_settled(trace, owners, id) }
  }
}

// Once no reference goes round an owner, no chain can get under an object without touching it.
proof fn chain_stays_out(
  trace: Trace,
  owners: [ObjectId?],
  links: [ReferenceId],
  object: Int,
  avoided: Int,
) {
  require is_settled_guess(trace, owners) and trace.heap.is_chain(links, object, avoided)
  decreases links.size
  claim trace.rank_of(object) >= 0 and not is_under(trace, owners, object, avoided)

  if links.last() is some(id) {
    from = trace.heap.snapshot.references[id].from
    chain_stays_out(trace, owners, links[..links.size - 1], from, avoided)
    if owners[object] is some(owner) and is_under(trace, owners, owner, avoided) {
      under_is_transitive(trace, owners, from, owner, avoided)
    }
  }
}

proof fn under_is_retained(trace: Trace, owners: [ObjectId?], object: ObjectId, holder: ObjectId) {
  require is_settled_guess(trace, owners) and object < owners.size and holder < owners.size
  claim is_under(trace, owners, object, holder) == trace.heap.retains(holder, object)

  visited_is_alive(trace, object)

  // A fair guess misses no retainer, and a settled one has none to spare.
  if trace.heap.retains(holder, object) { retained_is_under(trace, owners, object, holder) }
  prove every chain: Chain {
    if trace.heap.is_chain(chain.links, object, holder) {
      not is_under(trace, owners, object, holder)
    }
  } by {
    chain_stays_out(trace, owners, chain.links, object, holder)
  }
}

proof fn settled_guess_is_right(trace: Trace, owners: [ObjectId?], links: [ReferenceId]) {
  require is_fair_guess(trace, owners) and are_live_references(trace, links)
  require every id in links { is_settled(trace, owners, id) }
  claim are_owners(trace, owners)

  prove every object in 0..owners.size {
    every holder in 0..owners.size {
      is_under(trace, owners, object, holder) == trace.heap.retains(holder, object)
    }
  } by {
    under_is_retained(trace, owners, object, holder)
  }
}
