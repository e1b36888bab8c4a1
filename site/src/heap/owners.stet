// An object's owner is the nearest other object that every chain to it passes through. The
// textbooks call that its immediate dominator. A root has no owner, and nor has a dead object, or
// one whose chains have nothing in common.
//
// This is Cooper, Harvey and Kennedy's algorithm. The library's `dominators` has a better worst
// case, but nothing is proved about its answers, and every retained size rests on these.
import graph
import ./forest {
  are_shortcuts, climbs_to, find_shortcuts, is_forest, is_under, under_is_transitive,
}
import ./heap { Chain, Heap, held_is_alive, root_is_alive }
import ./snapshot { ObjectId, ReferenceId }
import ./trace { Trace, are_live_references, is_alive_without_later, visited_is_alive }

part proofs/owners

// A reference that leads back up by more levels than this is checked by way of shortcuts.
const far = 64

// An object is under exactly those that retain it.
pub spec fn are_owners(trace: Trace, owners: [ObjectId?]) -> Bool {
  is_forest(trace, owners) and every object in 0..owners.size {
    every holder in 0..owners.size {
      is_under(trace, owners, object, holder) == trace.heap.retains(holder, object)
    }
  }
}

pub fn find_owners(trace: Trace) -> List<ObjectId?> {
  claim are_owners(trace, result)

  var owners = first_guess(trace)
  var links = depth_first(trace)
  loop {
    // Guesses only move up, and never past the true owner.
    invariant is_fair_guess(trace, owners) and are_live_references(trace, links)
    decreases room_to_rise(trace, owners)

    if not raise_owners(trace, edit owners, links) {
      proof settled_guess_is_right(trace, owners, links)
      return owners
    }

    // Going only one way would take a pass for each node of a doubly linked list.
    links.reverse()
  }
}

// The live references, with those along a list kept in order, so that one pass can carry a move
// from end to end. The order only affects how many passes it takes.
fn depth_first(trace: Trace) -> List<ReferenceId> {
  claim are_live_references(trace, result)

  (snapshot, links) = (trace.heap.snapshot, trace.live_references())
  edges = links.map(id => (Int(snapshot.references[id].from), Int(snapshot.references[id].to)))
  holding = graph.Graph.from_edges(snapshot.objects.size, edges) else panic("no reference dangles")
  roots = trace.order.filter(id => snapshot.objects[id].is_root).map(id => Int(id))
  var finished = List.filled(snapshot.objects.size, 0)
  for time, object in holding.postorder(roots) { finished[object] = time }
  links.sorted_by(id => -finished[snapshot.references[id].from])
}

// Guesses that each object is owned by the one before it on its shortest chain.
fn first_guess(trace: Trace) -> List<ObjectId?> {
  claim is_fair_guess(trace, result)

  var owners = List<ObjectId?>()
  for object, visit in trace.visits {
    proof first_guess_is_fair(trace, object)
    owners.push(if visit?.via is some(id) { trace.heap.snapshot.references[id].from } else { none })
  }

  owners
}

// Moves each guess up until it's above the object's other holders too. Returns whether any moved.
fn raise_owners(trace: Trace, edit owners: List<ObjectId?>, links: [ReferenceId]) -> Bool {
  proved require is_fair_guess(trace, owners) and are_live_references(trace, links)
  claim is_fair_guess(trace, owners)
  claim result or every id in links { is_settled(trace, owners, id) }
  claim if result {
    room_to_rise(trace, owners) < room_to_rise(trace, old owners)
  }

  at_start = copy owners
  shortcuts = find_shortcuts(trace, at_start)
  var has_moved = false
  for id in links {
    // No move skips past something that retains the object.
    invariant is_fair_guess(trace, owners)
    invariant has_moved or owners == at_start

    // Each move uses up some of the room that's left.
    invariant room_to_rise(trace, owners) + Int(has_moved) <= room_to_rise(trace, at_start)

    reference = trace.heap.snapshot.references[id]
    owner = owners[reference.to] else continue

    // The shortcuts don't see this pass's moves, but the next pass will. Near references have to
    // see them at once, so that a run of moves can travel along a list.
    is_far = trace.depth(reference.from) > trace.depth(reference.to) + far
    if is_far and climbs_to(trace, at_start, shortcuts, reference.from, owner) { continue }

    shared = shared_owner(trace, owners, at_start, shortcuts, owner, reference.from)
    if shared != owner {
      proof retainers_retain_holder(trace, id)
      owners[reference.to] = shared
      has_moved = true
    }
  }

  has_moved
}

// Climbs from both objects until they meet. The shortcuts are those of the guesses `at_start`.
fn shared_owner(
  trace: Trace,
  owners: [ObjectId?],
  at_start: [ObjectId?],
  shortcuts: [ObjectId],
  first: ObjectId,
  second: ObjectId,
) -> ObjectId? {
  proved require is_fair_guess(trace, owners) and is_fair_guess(trace, at_start)
  proved require are_shortcuts(trace, at_start, shortcuts)
  proved require trace.rank_of(first) >= 0 and trace.rank_of(second) >= 0
  claim if result is some(shared) {
    0 <= trace.rank_of(shared) <= trace.rank_of(first)
      and (owners != at_start or is_under(trace, at_start, second, shared))
  }

  claim has_shared_retainers(trace.heap, first, second, result)

  var left = first, right = second
  while left != right {
    invariant has_shared_retainers(trace.heap, first, second, left)
    invariant has_shared_retainers(trace.heap, first, second, right)
    decreases trace.rank_of(left) + trace.rank_of(right)

    if trace.rank(left) > trace.rank(right) {
      left = try step_up(trace, owners, at_start, shortcuts, left, right)
    } else {
      above = try step_up(trace, owners, at_start, shortcuts, right, left)
      proof if owners == at_start { under_is_transitive(trace, at_start, second, right, above) }
      right = above
    }
  }

  left
}

// Goes to the object's owner, or by its shortcut if that's higher and still isn't above `earlier`.
fn step_up(
  trace: Trace,
  owners: [ObjectId?],
  at_start: [ObjectId?],
  shortcuts: [ObjectId],
  object: ObjectId,
  earlier: ObjectId,
) -> ObjectId? {
  proved require is_fair_guess(trace, owners) and is_fair_guess(trace, at_start)
  proved require are_shortcuts(trace, at_start, shortcuts)
  proved require 0 <= trace.rank_of(earlier) < trace.rank_of(object)
  claim if result is some(next) {
    0 <= trace.rank_of(next) < trace.rank_of(object)
      and (owners != at_start or is_under(trace, at_start, object, next))
  }

  claim has_shared_retainers(trace.heap, object, earlier, result)

  proof is_alive_without_later(trace, earlier, object)
  owner = try owners[object]
  above = shortcuts[object]
  if trace.rank(above) >= trace.rank(owner)
      or climbs_to(trace, at_start, shortcuts, earlier, above) {
    return owner
  }

  proof jump_skips_no_shared_retainer(trace, at_start, object, earlier, above)
  above
}
