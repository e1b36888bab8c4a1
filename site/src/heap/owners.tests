import ./model { Arrow, Few, heap_of, object_count, strong }

test "what two objects share is owned by the one above them both" {
  owners = find_owners(Trace(heap_of(strong([(0, 1), (1, 2), (1, 3), (2, 4), (3, 4), (4, 5)]))))
  expect owners == [none, 0, 1, 1, 1, 4, none]
}

test "what two roots share has no owner" {
  owners = find_owners(Trace(heap_of(strong([(0, 1), (6, 1), (1, 2), (2, 6)]), other_root: 6)))
  expect owners == [none, none, 1, none, none, none, none]
}

test "no node owns another in a doubly linked list that's held at both ends" {
  list = strong([(0, 1), (0, 4), (1, 2), (2, 1), (2, 3), (3, 2), (3, 4), (4, 3)])
  expect find_owners(Trace(heap_of(list))) == [none, 0, 0, 0, 0, none, none]
}

test "an owner is the retainer that's farthest from the roots" (
  arrows: List<Arrow>,
  other_root: Few,
) {
  heap = heap_of(arrows, other_root: other_root)
  distances = model.distances(heap)
  for object, owner in find_owners(Trace(heap)) {
    retainers = List
      .filled_by(object_count, id => id)
      .filter(holder => holder != object and model.retains(heap, holder, object))
    expect owner == retainers.max_by(holder => distances[holder] else -1)
  }
}
