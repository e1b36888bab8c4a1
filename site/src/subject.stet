// What the page can center: one object, or all those of a type.
import ./heap/snapshot { ObjectId, Snapshot }

pub type Subject = object(ObjectId) | kind(Text)

pub fn Subject.is_in(self, snapshot: Snapshot) -> Bool {
  match self {
    :object(id) => id < snapshot.objects.size
    :kind(kind) => snapshot.kinds.has(kind)
  }
}

pub fn Subject.objects(self, snapshot: Snapshot) -> List<ObjectId> {
  match self {
    :object(id) => [id]
    :kind(kind) => snapshot.members(kind)
  }
}
