import random
import ./model { Arrow, Few, heap_of, object_count, strong }
import ./snapshot { Object, Reference, Snapshot }

test "two cuts free together what neither frees alone" {
  diamond = Trace(heap_of(strong([(0, 1), (0, 2), (1, 3), (2, 3), (3, 4), (4, 3)])))
  expect lost_to(diamond, [each(2, 3)]).count == 0
  expect lost_to(diamond, [2, 3, 2]).bytes == 24
}

test "what's lost is what making the cuts frees" (arrows: List<(Arrow, Bool)>, other_root: Few) {
  now = heap_of(arrows.map(it => it.0), other_root: other_root)
  cuts = model.ids_of(arrows).filter(id => arrows[id].1)
  lost = lost_to(Trace(now), cuts)
  expect lost.bytes == (model.joint_saving(now, cuts) else 0)
  for id in 0..object_count { expect lost.has(id) == (lost.bytes & (1 << id) != 0) }
}

test "in a deep, tangled heap too" (seed: u64) {
  size = 40
  var tangle = Snapshot(), rng = random.new(seed)
  for id in 0..size {
    tangle.add_object(Object { name: "", bytes: 1 << id, is_root: id == 0 })
    if id == 0 { continue }
    tangle.add_reference(Reference { from: Size(id - 1 - rng.below(min(id, 3))), to: id })
    tangle.add_reference(Reference { from: Size(rng.below(id)), to: Size(rng.below(id)) })
  }

  now = Heap { snapshot: Frozen.of(tangle), cuts: Set.of([21, 30]) }
  cuts = List.filled_by(8, _ => Size(rng.below(now.snapshot.references.size)))
  expect lost_to(Trace(now), cuts).bytes == (model.joint_saving(now, cuts) else 0)
}
