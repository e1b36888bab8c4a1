import ./model { Arrow, Few, heap_of, object_count, strong }

fn savings(arrows: [Arrow]) -> List<Int> {
  analysis = Analysis(heap_of(arrows))
  List.filled_by(arrows.size, id => analysis.saving(id))
}

test "one of two routes frees nothing" {
  expect savings(strong([(0, 1), (0, 2), (1, 3), (2, 3)])) == [2, 4, 0, 0]
}

test "one of two references between the same objects frees nothing" {
  expect savings(strong([(0, 1), (0, 1)])) == [0, 0]
}

test "references back from an object's own parts don't save it" {
  expect savings(strong([(2, 1), (1, 1), (0, 1), (1, 2), (2, 0)])) == [0, 0, 6, 4, 0]
}

test "a saving is what making the cut frees" (arrows: List<Arrow>, other_root: Few) {
  heap = heap_of(arrows, other_root: other_root)
  analysis = Analysis(heap)
  before = model.distances(heap)
  for id in 0..arrows.size {
    var cut = copy heap
    cut.cuts.add(id)
    after = model.distances(cut)
    freed = model.bytes_where(heap, object => before[object] is not none and after[object] is none)
    expect analysis.saving(id) == freed
  }
}

test "what's retained is what the model says" (arrows: List<Arrow>, holder: Few) {
  heap = heap_of(arrows)
  for object in 0..object_count {
    expect Analysis(heap).retains(holder, object) == model.retains(heap, holder, object)
  }
}
