import ./heap { Heap }
import ./model { Arrow, Few, heap_of, strong }

fn sizes_in(heap: Heap) -> List<Int> {
  traced = Trace(heap)
  retained_sizes(traced, owners.find_owners(traced))
}

test "neither of two holders retains what they share" {
  diamond = strong([(0, 1), (1, 2), (1, 3), (2, 4), (3, 4), (4, 5)])
  expect sizes_in(heap_of(diamond)) == [63, 62, 4, 8, 48, 32, 64]
}

test "a weak holder or a dead one takes nothing from the only real one" {
  arrows = strong([(0, 1), (1, 2), (3, 2)]) + [Arrow { from: 0, to: 2, strength: :weak }]
  expect sizes_in(heap_of(arrows))[..4] == [7, 6, 4, 8]
}

test "each size is what goes when the object is taken out" (arrows: List<Arrow>, other_root: Few) {
  heap = heap_of(arrows, other_root: other_root)
  for holder, size in sizes_in(heap) {
    expect size == model.bytes_where(heap, object => model.retains(heap, holder, object))
  }
}
