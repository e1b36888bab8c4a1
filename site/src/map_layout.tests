import ./heap/model { Arrow, Few, heap_of, strong }

test "what's freed moves to its own zone, and keeps its shape" {
  snapshot = heap_of(strong([(0, 1), (0, 2), (0, 3), (3, 4), (3, 5)])).snapshot
  map = whole_map(Experiment(snapshot).with_cuts([2]))
  expect map.zones.map(zone => (zone.fate, zone.start, zone.bytes))
    == [(:alive, 0, 7), (:freed, 7, 56), (:garbage, 63, 64)]
  expect map.blocks.map(block => (block.row, block.start, block.bytes))
    == [(0, 0, 7), (1, 4, 2), (1, 0, 4), (0, 7, 56), (1, 39, 16), (1, 7, 32), (0, 63, 64)]
}

test "the map inside an object has only what that retains" {
  map = map_inside(Experiment(heap_of(strong([(0, 1), (1, 2), (1, 3), (0, 3)])).snapshot), 1)
  expect map.bytes == 6 and map.blocks.map(block => block.object) == [1, 2]
}

test "each block leaves exactly its own bytes uncovered" (arrows: List<Arrow>, other_root: Few) {
  heap = heap_of(arrows, other_root: other_root)
  cut = Experiment(heap.snapshot).with_cuts(heap.cuts.keys())
  map = whole_map(cut)
  var uncovered = List.filled(model.object_count, 0)
  for byte in 0..map.bytes {
    stack = map.blocks.filter(it => it.start <= byte < it.start + it.bytes).sorted_by(it => it.row)
    zone = map.zones.first_where(it => byte < it.start + it.bytes)
    for row, block in stack {
      expect block.row == row and zone?.fate == cut.fate(block.object)
    }

    uncovered[stack[stack.size - 1].object] += 1
  }

  expect uncovered == [1, 2, 4, 8, 16, 32, 64]
}
