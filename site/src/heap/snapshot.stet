// A snapshot is a list of objects and a list of references. Each is known by its place in its list.

pub type ObjectId = Size
pub type ReferenceId = Size

// What the page calls an object's type is its `kind` in the code, where `type` is a keyword. It's
// empty for an object that has none.
pub data Object { name: Text, bytes: Size, kind: Text = "", is_root: Bool = false }
pub data Reference { from: ObjectId, to: ObjectId, label: Text = "", is_weak: Bool = false }

pub type Snapshot {
  pub readonly objects: List<Object> = [],
  pub readonly references: List<Reference> = [],
  pub readonly outgoing: List<List<ReferenceId>> = [],
  pub readonly incoming: List<List<ReferenceId>> = [],
  pub readonly kinds: Map<Text, List<ObjectId>> = Map(),
}
  // No reference dangles.
  claim every reference in @references {
    reference.from < @objects.size and reference.to < @objects.size
  }
  // Each object lists exactly the references that leave it, and those that arrive at it.
  claim @outgoing.size == @objects.size and @incoming.size == @objects.size
  claim every id, reference in @references {
    @outgoing[reference.from].has(id) and @incoming[reference.to].has(id)
  }
  claim every object, ids in @outgoing {
    every id in ids { id < @references.size and @references[id].from == object }
  }
  claim every object, ids in @incoming {
    every id in ids { id < @references.size and @references[id].to == object }
  }
  // It lists each just once.
  claim every ids in @outgoing { is_rising(ids) }
  claim every ids in @incoming { is_rising(ids) }
  // Each kind lists exactly its members, once each.
  claim every id, object in @objects { @kinds.get(object.kind) is some(ids) and ids.has(id) }
  claim every kind, ids in @kinds {
    is_rising(ids) and every id in ids { id < @objects.size and @objects[id].kind == kind }
  }

pub spec fn is_rising(ids: [Size]) -> Bool {
  opaque
  every at in 1..ids.size { ids[at - 1] < ids[at] }
}

pub fn Snapshot.new() -> Snapshot { Snapshot {} }

pub fn Snapshot.add_object(edit self, take object: Object) {
  claim @objects == old @objects + [object] and @references == old @references

  @kinds.get_or_insert(object.kind, []).push(@objects.size)
  @objects.push(object)
  @outgoing.push([])
  @incoming.push([])
}

pub fn Snapshot.add_reference(edit self, take reference: Reference) {
  require reference.from < @objects.size and reference.to < @objects.size
  claim @references == old @references + [reference] and @objects == old @objects

  @outgoing[reference.from].push(@references.size)
  @incoming[reference.to].push(@references.size)
  @references.push(reference)
}

pub fn Snapshot.total_bytes(self) -> Int { @objects.sum(object => object.bytes) }

pub fn Snapshot.object_ids(self) -> List<ObjectId> {
  List.filled_by(@objects.size, id => ObjectId(id))
}

pub fn Snapshot.members(self, kind: Str) -> List<ObjectId> {
  claim every id: ObjectId {
    result.has(id) == (id < @objects.size and @objects[id].kind == kind)
  }

  claim is_rising(result)

  @kinds.get(kind) else []
}
