part of routes

// How many routes end at a dead object, among the first `end` objects.
spec fn dead_endings(after: Heap, endings: [Int], end: Int) -> Int {
  decreases end

  if not 0 < end <= endings.size { return 0 }
  dead_endings(after, endings, end - 1) + if after.is_alive(end - 1) { 0 } else { endings[end - 1] }
}

// Whatever is cut, no more routes end among the dead than there are cuts.
spec fn are_endings_cut(heap: Heap, needed: Set<ReferenceId>, endings: [Int], done: Int) -> Bool {
  endings.size == heap.snapshot.objects.size and every after: Heap {
    if heap.spares(after, needed) {
      dead_endings(after, endings, endings.size) <= heap.further_cuts(after, done)
    }
  }
}

spec fn differs_by(first: [Int], second: [Int], object: Int, change: Int) -> Bool {
  first.size == second.size and every id in 0..first.size {
    second[id] == first[id] + if id == object { change } else { 0 }
  }
}

proof fn one_ending_changes(
  after: Heap,
  first: [Int],
  second: [Int],
  object: Int,
  change: Int,
  end: Int,
) {
  require differs_by(first, second, object, change) and 0 <= end <= first.size
  decreases end
  claim dead_endings(after, second, end)
    == dead_endings(after, first, end)
      + if 0 <= object < end and not after.is_alive(object) { change } else { 0 }

  if end > 0 {
    one_ending_changes(after, first, second, object, change, end - 1)
  }
}

// A reference only takes a route from the living to the dead if it's been cut, and then it
// isn't needed, so it takes no more than one.
proof fn one_more_used(
  heap: Heap,
  needed: Set<ReferenceId>,
  id: ReferenceId,
  routes: Int,
  earlier: [Int],
  halfway: [Int],
  endings: [Int],
) {
  require heap.holds(id) and are_endings_cut(heap, needed, earlier, id)
  require routes >= 0 and (routes <= 1 or needed.has(id))
  require differs_by(earlier, halfway, heap.snapshot.references[id].from, -routes)
  require differs_by(halfway, endings, heap.snapshot.references[id].to, routes)
  claim are_endings_cut(heap, needed, endings, id + 1)

  reference = heap.snapshot.references[id]
  prove every after: Heap {
    if heap.spares(after, needed) {
      dead_endings(after, endings, endings.size) <= heap.further_cuts(after, id + 1)
    }
  } by {
    one_ending_changes(after, earlier, halfway, reference.from, -routes, endings.size)
    one_ending_changes(after, halfway, endings, reference.to, routes, endings.size)
    if after.holds(id) { held_is_alive(after, id, nothing) }
  }
}

// Once the objects are freed, at least `routes` end at the dead among the first `end` objects.
spec fn are_among_dead_endings(
  heap: Heap,
  needed: Set<ReferenceId>,
  endings: [Int],
  objects: [ObjectId],
  routes: Int,
  end: Int,
) -> Bool {
  every after: Heap {
    if heap.spares(after, needed) and after.keeps_only_roots(objects) {
      routes <= dead_endings(after, endings, end)
    }
  }
}

proof fn root_is_always_alive(heap: Heap, object: ObjectId) {
  require object < heap.snapshot.objects.size and heap.snapshot.objects[object].is_root
  claim every after: Heap {
    if heap.can_become(after) { after.is_alive(object) }
  } by {
    root_is_alive(after, object, nothing)
  }
}
