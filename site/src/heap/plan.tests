import random
import ./model { Arrow, Few, Strength, heap_of, object_count, strong }
import ./snapshot { Object, Reference, Snapshot }

test "one cut further up beats two at the object" {
  expect fewest_cuts(Trace(heap_of(strong([(0, 1), (1, 2), (1, 3), (2, 4), (3, 4)]))), [4], Set())
    == :cut([0])
}

test "of equal cuts, the nearest is chosen" {
  expect fewest_cuts(Trace(heap_of(strong([(0, 1), (1, 2), (2, 3)]))), [3], Set()) == :cut([2])
}

test "a needed reference only pins an object while it's strong and uncut" {
  strength = each(Strength.strong, :weak, :cut)
  heap = heap_of([Arrow { from: 0, to: 1, strength }, Arrow { from: 0, to: 1 }])
  expect fewest_cuts(Trace(heap), [0, 1], Set.of([0]))
    == if strength is :strong { :pinned(1) } else { :cut([1]) }
}

test "the cuts free the object, and no fewer would" (arrows: List<Arrow>, other_root: Few) {
  heap = heap_of(arrows, other_root: other_root)
  for target in 0..object_count {
    cuts = fewest_cuts(Trace(heap), [target], Set()).cuts()
    expect cuts.size == (model.fewest_by_trying(heap, target, Set()) else 0)
    var after = copy heap
    after.cuts.extend(cuts)
    expect (model.distances(after)[target] is none) != heap.snapshot.objects[target].is_root
  }
}

test "no other cuts that are as few take less else with the object" (
  arrows: [Arrow; 8],
  target: Few,
) {
  heap = heap_of(arrows)
  cuts = fewest_cuts(Trace(heap), [target], Set()).cuts()
  var chosen = copy heap
  chosen.cuts.extend(cuts)
  for picks in 0..1 << arrows.size {
    others = model.ids_of(arrows).filter(id => picks & (1 << id) != 0)
    if others.size != cuts.size { continue }
    var other = copy heap
    other.cuts.extend(others)
    if model.fate(other, target) != "freed" { continue }
    expect model.bytes_where(heap, id => model.fate(chosen, id) == "freed")
      <= model.bytes_where(heap, id => model.fate(other, id) == "freed")
  }
}

test "the cuts for several objects leave only roots, are the fewest, and take the least else" (
  arrows: [Arrow; 4],
  holders: [Few; 5],
  objects: List<Few>,
  other_root: Few,
  marks: [Bool; 9],
) {
  // Most objects hang from an earlier one, so that there's something to free.
  tree = List.filled_by(holders.size, at => Arrow { from: holders[at] % (at + 1), to: at + 1 })
  heap = heap_of(tree + arrows, other_root: other_root)
  needed = if each(false, true) { model.marked(marks) } else { Set() }
  ids = model.ids_of(heap.snapshot.references).filter(id => not needed.has(id))
  costs = List.filled_by(1 << marks.size, picks => {
    cost(heap, objects, ids.filter(id => picks & (1 << id) != 0))
  })

  least = costs.filter_map(it => it).min()
  found = fewest_cuts(Trace(heap), objects.map(id => Size(id)), needed)
  expect cost(heap, objects, found.cuts()) == least and found.cuts().all(id => ids.has(id))
  expect (found is :pinned(_)) == (least is none)
}

// How many cuts there are and what they free, if they leave none of the objects alive but roots.
fn cost(heap: Heap, objects: [Few], cuts: [ReferenceId]) -> (Int, Int)? {
  var after = copy heap
  after.cuts.extend(cuts)
  distances = model.distances(after)
  if objects.any(id => (distances[id] else 0) > 0) { return none }
  (cuts.size, model.joint_saving(heap, cuts) else 0)
}

// These are too large to try every cut, but `fewest_cuts` panics unless its answer is the smallest.
test "the check on the answer passes in large, tangled heaps" (seed: u64) {
  size = 40
  var tangle = Snapshot(), rng = random.new(seed)
  for id in 0..size {
    tangle.add_object(Object { name: "", bytes: 1, is_root: id < 3 })
  }

  for id in 0..40 + rng.below(300) {
    (from, to) = (Size(rng.below(size)), Size(rng.below(size)))
    tangle.add_reference(Reference { from, to, is_weak: id % 7 == 0 })
  }

  var after = Heap { snapshot: Frozen.of(tangle), cuts: Set.of([1, 2, 3]) }
  targets = List.filled_by(each(1, 9), at => Size(size - 1 - at))
  percent_needed = each(0, 10, 30)
  marks = after.snapshot.references.map(_ => rng.below(100) < percent_needed)
  match fewest_cuts(Trace(after), targets, model.marked(marks)) {
    :cut(ids) => {
      after.cuts.extend(ids)
      distances = model.distances(after)
      expect targets.all(id => distances[id] is none)
    }
    :pinned(object) => {
      after.cuts.add_all(model.marked(marks.map(is_needed => not is_needed)))
      expect targets.has(object) and model.distances(after)[object] is not none
    }
  }
}
