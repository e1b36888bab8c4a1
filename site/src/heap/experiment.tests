import ./model { Arrow, Few, heap_of, strong }

test "an object with two routes is freed only when both are cut" {
  start = Experiment(heap_of(strong([(0, 1), (0, 2), (1, 3), (2, 3), (3, 4)])).snapshot)
  expect start.with_cuts([2]).total(:freed) == Total {}
  expect start.with_cuts([3]).total(:freed) == Total {}
  expect start.with_cuts([2, 3]).total(:freed) == Total { objects: 2, bytes: 24 }
}

test "garbage isn't counted as freed" {
  cut = Experiment(heap_of(strong([(0, 1), (5, 6)])).snapshot).with_cuts([0, 1])
  expect [cut.fate(0), cut.fate(1), cut.fate(6)] == [:alive, :freed, :garbage]
  expect cut.total(:freed) == Total { objects: 1, bytes: 2 }
  expect cut.total(:garbage) == Total { objects: 5, bytes: 124 }
}

test "the totals are the model's" (arrows: List<Arrow>, other_root: Few) {
  heap = heap_of(arrows, other_root: other_root)
  cut = Experiment(heap.snapshot).with_cuts(heap.cuts.keys())
  (before, after) = (model.distances(Heap { snapshot: heap.snapshot }), model.distances(heap))
  alive = model.bytes_where(heap, id => after[id] is not none)
  garbage = model.bytes_where(heap, id => before[id] is none)
  expect Fate.all.map(fate => cut.total(fate).bytes) == [alive, 127 - alive - garbage, garbage]
  (living, lost) = (after.count(it => it is not none), before.count(it => it is none))
  expect Fate.all.map(fate => cut.total(fate).objects) == [living, 7 - living - lost, lost]
}
