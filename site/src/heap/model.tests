// Small generated heaps, and slow, obvious answers about them that share no code with the rules.
import ./heap { Heap }
import ./snapshot { Object, Reference, Snapshot }

pub const object_count = 7
pub const kind_names: List<Text> = ["", "Node", "node"]

pub type Few = Int where 0 <= it < object_count
pub type Strength = strong | also_strong | weak | cut
pub type Kind = Int where 0 <= it < 3
pub data Arrow { from: Few, to: Few, strength: Strength = :strong }

// Object 0 is always a root. Each size is a different power of two, so a total says exactly which
// objects are in it.
pub fn heap_of(arrows: [Arrow], other_root: Few = 0, kinds: [Kind] = []) -> Heap {
  var made = Snapshot(), cuts = Set<Size>()
  for id in 0..object_count {
    made.add_object(Object {
      name: "o{id}",
      bytes: 1 << id,
      kind: kind_names[kinds.get(id) else 0],
      is_root: id == 0 or id == other_root,
    })
  }

  for id, arrow in arrows {
    made.add_reference(Reference {
      from: arrow.from,
      to: arrow.to,
      is_weak: arrow.strength is :weak,
    })

    if arrow.strength is :cut { cuts.add(id) }
  }

  Heap { snapshot: Frozen.of(made), cuts }
}

pub fn strong(pairs: [(Few, Few)]) -> List<Arrow> { pairs.map(((from, to)) => Arrow { from, to }) }

// A reference's id is its place, so this suits any list that has an item for each reference.
pub fn ids_of<T>(items: [T]) -> List<Size> { List.filled_by(items.size, id => Size(id)) }

pub fn marked(marks: [Bool]) -> Set<Size> { Set.of(ids_of(marks).filter(id => marks[id])) }

// How many references each object is from a root, once `removed` is taken out of the heap.
pub fn distances(heap: Heap, removed: Int? = none) -> List<Int?> {
  distances_without(heap, id => id == removed)
}

fn distances_without(heap: Heap, is_removed: fn(Int) -> Bool) -> List<Int?> {
  var found: List<Int?> = List.filled(heap.snapshot.objects.size, none)
  for id, object in heap.snapshot.objects {
    if object.is_root and not is_removed(id) { found[id] = 0 }
  }

  for round in 0..found.size {
    for id, reference in heap.snapshot.references {
      if reference.is_weak or heap.cuts.has(id) or is_removed(reference.to) { continue }
      if found[reference.from] == round and found[reference.to] is none {
        found[reference.to] = round + 1
      }
    }
  }

  found
}

pub fn retains(heap: Heap, holder: Int, object: Int) -> Bool {
  object == holder
    or (distances(heap)[object] is not none and distances(heap, removed: holder)[object] is none)
}

pub fn bytes_where(heap: Heap, is_counted: fn(Int) -> Bool) -> Int {
  var total = 0
  for id, object in heap.snapshot.objects {
    if is_counted(id) { total += object.bytes }
  }

  total
}

pub fn retained_size(heap: Heap, holder: Int) -> Int? {
  if distances(heap)[holder] is none { return none }
  bytes_where(heap, object => retains(heap, holder, object))
}

// Takes out all of a kind's members, and sees what goes. It's none if nothing does.
pub fn kind_retained_size(heap: Heap, kind: Str) -> Int? {
  before = distances(heap)
  after = distances_without(heap, id => heap.snapshot.objects[id].kind == kind)
  if before == after { return none }
  bytes_where(heap, object => before[object] is not none and after[object] is none)
}

pub fn saving(heap: Heap, id: Size) -> Int? { joint_saving(heap, [id]) }

// Makes the cuts, and sees what goes. It's none if nothing does.
pub fn joint_saving(heap: Heap, ids: [Size]) -> Int? {
  var cut = copy heap
  cut.cuts.extend(ids)
  (before, after) = (distances(heap), distances(cut))
  if before.count(it => it is none) == after.count(it => it is none) { return none }
  bytes_where(heap, object => before[object] is not none and after[object] is none)
}

pub fn fate(heap: Heap, object: Int) -> Text {
  if distances(heap)[object] is not none { return "alive" }
  if distances(Heap { snapshot: heap.snapshot })[object] is none { "garbage" } else { "freed" }
}

pub fn grip(heap: Heap, id: Size) -> Text {
  reference = heap.snapshot.references[id]
  if heap.cuts.has(id) and reference.is_weak { return "cut_weak" }
  if heap.cuts.has(id) { return "cut" }
  if reference.is_weak { return "weak" }
  if distances(heap)[reference.from] is none { return "idle" }
  if distances(heap, removed: reference.to)[reference.from] is none { "looped" } else { "strong" }
}

// Tries every way to put the objects on the roots' side or the target's, and counts what crosses.
// A way doesn't count if a needed reference crosses.
pub fn fewest_by_trying(heap: Heap, target: Few, needed: Set<Size>) -> Int? {
  var counts = List<Int>()
  for sides in 0..1 << object_count {
    near = List.filled_by(object_count, id => sides & (1 << id) != 0)
    if not near[target] or heap.snapshot.objects.any(it => it.is_root and sides & it.bytes != 0) {
      continue
    }

    var crossing = List<Size>()
    for id, reference in heap.snapshot.references {
      if reference.is_weak or heap.cuts.has(id) { continue }
      if near[reference.to] and not near[reference.from] { crossing.push(id) }
    }

    if not crossing.any(id => needed.has(id)) { counts.push(crossing.size) }
  }

  counts.min()
}
