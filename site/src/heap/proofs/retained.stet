part of retained

// Whether an object's bytes have got to `holder`, once those from `rank` on have passed theirs up.
spec fn is_gathered(
  trace: Trace,
  owners: [ObjectId?],
  rank: Int,
  object: Int,
  holder: Int,
) -> Bool {
  decreases trace.rank_of(object) + 1

  if object == holder { return true }
  0 <= object < owners.size
    and trace.rank_of(object) >= rank
    and owners[object] is some(owner)
    and 0 <= trace.rank_of(owner) < trace.rank_of(object)
    and is_gathered(trace, owners, rank, owner, holder)
}

spec fn gathered_size(trace: Trace, owners: [ObjectId?], rank: Int, holder: Int) -> Int {
  gathered_among(trace, owners, rank, holder, trace.heap.ids())
}

spec fn gathered_among(
  trace: Trace,
  owners: [ObjectId?],
  rank: Int,
  holder: Int,
  ids: [Int],
) -> Int {
  ids.sum(id => trace.heap.bytes_if(id, is_gathered(trace, owners, rank, id, holder)))
}

// Whether the object at `rank` passes its total to `holder`.
spec fn is_passed_to(trace: Trace, owners: [ObjectId?], rank: Size, holder: Int) -> Bool {
  require is_forest(trace, owners) and rank < trace.order.size

  owners[trace.order[rank]] is some(owner) and owner == holder
}

proof fn step_of_one(trace: Trace, owners: [ObjectId?], rank: Size, object: Int, holder: Int) {
  require is_forest(trace, owners) and rank < trace.order.size
  decreases trace.rank_of(object) + 1

  spec was_there = is_gathered(trace, owners, rank + 1, object, holder)
  spec arrives = is_passed_to(trace, owners, rank, holder)
    and is_gathered(trace, owners, rank + 1, object, trace.order[rank])
  claim is_gathered(trace, owners, rank, object, holder) == (was_there or arrives)
  claim not (was_there and arrives)

  if 0 <= object < owners.size and owners[object] is some(owner) {
    step_of_one(trace, owners, rank, owner, holder)
  }
}

proof fn step_of_many(trace: Trace, owners: [ObjectId?], rank: Size, holder: Int, ids: [Int]) {
  require is_forest(trace, owners) and rank < trace.order.size
  decreases ids.size

  spec passed = gathered_among(trace, owners, rank + 1, trace.order[rank], ids)
  claim gathered_among(trace, owners, rank, holder, ids)
    == gathered_among(trace, owners, rank + 1, holder, ids)
      + if is_passed_to(trace, owners, rank, holder) { passed } else { 0 }

  if ids.last() is some(object) {
    step_of_many(trace, owners, rank, holder, ids[..ids.size - 1])
    step_of_one(trace, owners, rank, object, holder)
  }
}

proof fn one_more_gathered(trace: Trace, owners: [ObjectId?], rank: Size) {
  require is_forest(trace, owners) and rank < trace.order.size

  spec passed = gathered_size(trace, owners, rank + 1, trace.order[rank])
  claim every holder in 0..owners.size {
    gathered_size(trace, owners, rank, holder)
      == gathered_size(trace, owners, rank + 1, holder)
        + if is_passed_to(trace, owners, rank, holder) { passed } else { 0 }
  } by {
    step_of_many(trace, owners, rank, holder, trace.heap.ids())
  }
}

proof fn gathered_is_under(trace: Trace, owners: [ObjectId?], object: Int, holder: Int) {
  decreases trace.rank_of(object) + 1
  claim is_gathered(trace, owners, 0, object, holder) == is_under(trace, owners, object, holder)

  if 0 <= object < owners.size and owners[object] is some(owner) {
    if 0 <= trace.rank_of(owner) < trace.rank_of(object) {
      gathered_is_under(trace, owners, owner, holder)
    }
  }
}

proof fn all_gathered(trace: Trace, owners: [ObjectId?]) {
  require are_owners(trace, owners)
  claim every holder in 0..owners.size {
    gathered_size(trace, owners, 0, holder) == trace.heap.retained_size(holder)
  } by {
    prove every object in trace.heap.ids() {
      is_gathered(trace, owners, 0, object, holder) == trace.heap.retains(holder, object)
    } by {
      gathered_is_under(trace, owners, object, holder)
    }
  }
}
