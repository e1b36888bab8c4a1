import ./model { Arrow, Few, heap_of, strong }

test "a weak reference keeps nothing alive, and is no short cut" {
  arrows = strong([(0, 1), (1, 2)])
    + [Arrow { from: 0, to: 2, strength: :weak }, Arrow { from: 0, to: 3, strength: :weak }]
  trace = Trace(heap_of(arrows))
  expect trace.shortest_chain(2) == some([0, 1])
  expect trace.shortest_chain(3) is none
}

test "a cycle doesn't keep itself alive" {
  trace = Trace(heap_of(strong([(1, 2), (2, 1), (2, 0), (3, 3)])))
  expect trace.order == [0]
}

test "a chain starts at the nearest root" {
  trace = Trace(heap_of(strong([(0, 1), (1, 2), (2, 3), (2, 5), (5, 3)]), other_root: 5))
  expect trace.shortest_chain(3) == some([4])
  expect trace.shortest_chain(5) == some([])
}

test "chains are as long as the model says" (arrows: List<Arrow>, other_root: Few) {
  heap = heap_of(arrows, other_root: other_root)
  trace = Trace(heap)
  for object, distance in model.distances(heap) {
    expect trace.shortest_chain(object).map(links => Int(links.size)) == distance
    expect trace.is_alive(object) == (distance is not none)
  }
}
