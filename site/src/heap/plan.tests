import ./heap { Heap }
import ./model { Arrow, Few, heap_of, object_count, strong }

test "one cut further up beats two at the object" {
  expect fewest_cuts(Trace(heap_of(strong([(0, 1), (1, 2), (1, 3), (2, 4), (3, 4)]))), 4) == [0]
}

test "of equal cuts, the nearest is chosen" {
  expect fewest_cuts(Trace(heap_of(strong([(0, 1), (1, 2), (2, 3)]))), 3) == [2]
}

// Tries every way to put the objects on the roots' side or the target's, and counts what crosses.
fn fewest_by_trying(heap: Heap, target: Few) -> Int? {
  var counts = List<Int>()
  for sides in 0..1 << object_count {
    near = List.filled_by(object_count, id => sides & (1 << id) != 0)
    if not near[target] or heap.snapshot.objects.any(it => it.is_root and sides & it.bytes != 0) {
      continue
    }

    var crossing = 0
    for id, reference in heap.snapshot.references {
      if heap.holds(id) and near[reference.to] and not near[reference.from] { crossing += 1 }
    }

    counts.push(crossing)
  }

  counts.min()
}

test "the cuts free the object, and no fewer would" (arrows: List<Arrow>, other_root: Few) {
  heap = heap_of(arrows, other_root: other_root)
  for target in 0..object_count {
    cuts = fewest_cuts(Trace(heap), target)
    expect cuts.size == (fewest_by_trying(heap, target) else 0)
    var after = copy heap
    after.cuts.extend(cuts)
    expect (model.distances(after)[target] is none) != heap.snapshot.objects[target].is_root
  }
}
