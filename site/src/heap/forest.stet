// Objects and their owners make a forest. A leaked linked list makes it very deep, so this has
// shortcuts that climb any distance in a logarithmic number of steps.
import ./snapshot { ObjectId }
import ./trace { Trace }

part proofs/forest

// Each owner is alive, and was visited before what it owns.
pub spec fn is_forest(trace: Trace, owners: [ObjectId?]) -> Bool {
  owners.size == trace.visits.size and every object in 0..owners.size {
    if owners[object] is some(owner) { 0 <= trace.rank_of(owner) < trace.rank_of(object) }
  }
}

// Whether `holder` is `object`, or its owner, or that one's owner, and so on.
pub spec fn is_under(trace: Trace, owners: [ObjectId?], object: Int, holder: Int) -> Bool {
  decreases trace.rank_of(object) + 1

  if object == holder { return true }
  0 <= object < owners.size
    and owners[object] is some(owner)
    and 0 <= trace.rank_of(owner) < trace.rank_of(object)
    and is_under(trace, owners, owner, holder)
}

// Only an object that has no owner may be its own shortcut, so a climb never stands still.
pub spec fn are_shortcuts(trace: Trace, owners: [ObjectId?], shortcuts: [ObjectId]) -> Bool {
  lead_upward(trace, owners, shortcuts)
    and every object, above in shortcuts { above != object or owners[object] is none }
}

spec fn lead_upward(trace: Trace, owners: [ObjectId?], shortcuts: [ObjectId]) -> Bool {
  is_forest(trace, owners) and shortcuts.size == owners.size and every object, above in shortcuts {
    above < owners.size and is_under(trace, owners, object, above)
  }
}

// These are Myers's jump pointers. Where two jumps in a row are the same length, the next spans
// both.
pub fn find_shortcuts(trace: Trace, owners: [ObjectId?]) -> List<ObjectId> {
  proved require is_forest(trace, owners)
  claim are_shortcuts(trace, owners, result)

  var shortcuts = trace.heap.snapshot.object_ids()
  var lengths = List.filled(owners.size, 0)
  for object in trace.order {
    invariant lead_upward(trace, owners, shortcuts)

    owner = owners[object] else continue
    middle = shortcuts[owner]
    proof under_is_transitive(trace, owners, owner, middle, shortcuts[middle])
    proof under_is_later(trace, owners, owner, shortcuts[middle])
    spans_both = lengths[owner] == lengths[middle]
    shortcuts[object] = if spans_both { shortcuts[middle] } else { owner }
    lengths[object] = if spans_both { 2 * lengths[owner] + 1 } else { 1 }
  }

  shortcuts
}

pub fn climbs_to(
  trace: Trace,
  owners: [ObjectId?],
  shortcuts: [ObjectId],
  object: ObjectId,
  holder: ObjectId,
) -> Bool {
  proved require are_shortcuts(trace, owners, shortcuts)
  require object < owners.size and holder < owners.size
  claim result == is_under(trace, owners, object, holder)

  goal = trace.visits[holder] else {
    proof under_is_later(trace, owners, object, holder)
    return object == holder
  }

  var at = object
  while owners[at] is some(owner) and trace.rank(at) > goal.rank {
    invariant is_under(trace, owners, at, holder) == is_under(trace, owners, object, holder)
    decreases trace.rank_of(at)

    above = shortcuts[at]
    proof shortcut_skips_nothing(trace, owners, at, above, holder)
    at = if trace.rank(above) >= goal.rank { above } else { owner }
  }

  at == holder
}
