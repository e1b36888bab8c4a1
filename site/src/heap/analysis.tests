import graph
import random
import ./model { Arrow, Few, heap_of, object_count, strong }
import ./snapshot { Object, Reference, Snapshot }

fn savings(arrows: [Arrow]) -> List<Int> {
  analysis = Analysis(heap_of(arrows))
  List.filled_by(arrows.size, id => analysis.saving(id))
}

test "one of two routes frees nothing" {
  expect savings(strong([(0, 1), (0, 2), (1, 3), (2, 3)])) == [2, 4, 0, 0]
}

test "one of two references between the same objects frees nothing" {
  expect savings(strong([(0, 1), (0, 1)])) == [0, 0]
}

test "references back from an object's own parts don't save it" {
  expect savings(strong([(2, 1), (1, 1), (0, 1), (1, 2), (2, 0)])) == [0, 0, 6, 4, 0]
}

test "a saving is what making the cut frees" (arrows: List<Arrow>, other_root: Few) {
  heap = heap_of(arrows, other_root: other_root)
  analysis = Analysis(heap)
  before = model.distances(heap)
  for id in 0..arrows.size {
    var cut = copy heap
    cut.cuts.add(id)
    after = model.distances(cut)
    freed = model.bytes_where(heap, object => before[object] is not none and after[object] is none)
    expect analysis.saving(id) == freed
  }
}

test "what's retained is what the model says" (arrows: List<Arrow>, holder: Few) {
  heap = heap_of(arrows)
  for object in 0..object_count {
    expect Analysis(heap).retains(holder, object) == model.retains(heap, holder, object)
  }
}

// A list of one-byte objects that hangs from a root.
fn linked_list(length: Size) -> Snapshot {
  var list = Snapshot()
  for id in 0..length {
    list.add_object(Object { name: "", bytes: 1, is_root: id == 0 })
    if id > 0 { list.add_reference(Reference { from: id - 1, to: id }) }
  }

  list
}

// Without the shortcuts, this takes billions of steps.
test "a very long list whose nodes all point back at its head" {
  length = 200_000
  var list = linked_list(length)
  for id in 2..length { list.add_reference(Reference { from: id, to: 1 }) }
  analysis = Analysis(Heap { snapshot: Frozen.of(list) })
  expect analysis.saving(0) == length - 1 and analysis.retained[150_000] == 50_000
}

test "a very long doubly linked list that's held at both ends" {
  length = 200_000
  var list = linked_list(length)
  for id in 2..length { list.add_reference(Reference { from: id, to: id - 1 }) }
  list.add_reference(Reference { from: 0, to: length - 1 })
  expect Analysis(Heap { snapshot: Frozen.of(list) }).retained[1..].all(bytes => bytes == 1)
}

// In each of these, two routes to an object part far above it.
type Shape = two_lists | list_and_array | random_links_back

test "a very long list with second routes is analyzed in time, whatever their shape" {
  set_time_limit(120s)
  length = 200_000
  shape = each(Shape.all)
  var list = linked_list(length), rng = random.new(1)
  middle = length / 2
  list.add_reference(Reference { from: 0, to: middle })
  for id in 1..middle {
    list.add_reference(match shape {
      :two_lists => Reference { from: id, to: middle + id }
      :list_and_array => Reference { from: middle, to: id }
      :random_links_back => Reference { from: 2 * id, to: Size(rng.below(2 * id)) }
    })
  }

  library = dominators_of(list)
  for id, owner in Analysis(Heap { snapshot: Frozen.of(list) }).owners {
    expect owner == library.immediate_dominator(id)
  }
}

fn dominators_of(list: Snapshot) -> graph.Dominators {
  edges = list.references.map(it => (Int(it.from), Int(it.to)))
  (graph.Graph.from_edges(list.objects.size, edges) else panic("no edge dangles")).dominators(0)
}

test "a deep heap with stray references retains what the library says" (seed: u64) {
  length = 300
  var list = linked_list(length), rng = random.new(seed)
  for _ in 0..12 {
    (a, b) = (Size(rng.below(length)), Size(rng.below(length)))
    list.add_reference(Reference { from: max(a, b), to: min(a, b) })
    list.add_reference(Reference { from: a, to: min(a + b % 20, length - 1) })
  }

  library = dominators_of(list)
  analysis = Analysis(Heap { snapshot: Frozen.of(list) })
  for id in 0..length {
    expect analysis.owners[id] == library.immediate_dominator(id)
    expect analysis.retains(id, length - 1) == library.dominates(id, length - 1)
  }
}
