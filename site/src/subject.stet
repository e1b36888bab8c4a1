// What the page can center: one object, or all those of a type.
import ./heap/heap { Heap }
import ./heap/plan { Plan, fewest_cuts }
import ./heap/snapshot { ObjectId, ReferenceId, Snapshot }
import ./heap/trace { Trace }

pub type Subject = object(ObjectId) | kind(Text)

pub fn Subject.is_in(self, snapshot: Snapshot) -> Bool {
  match self {
    :object(id) => id < snapshot.objects.size
    :kind(kind) => snapshot.kinds.has(kind)
  }
}

pub fn Subject.cuts_to_free(self, trace: Trace, needed: Set<ReferenceId>) -> Plan {
  claim every id in result.cuts() { not needed.has(id) }
  claim if self is :object(id) and result is :cut(ids) { trace.heap.are_freed_by([id], ids) }

  // After "Free them all", the only members alive are roots.
  claim every after: Heap {
    if self is :kind(kind) and result is :cut(ids) and trace.heap.becomes_by(after, ids) {
      every id, object in trace.heap.snapshot.objects {
        if object.kind == kind and after.is_alive(id) { object.is_root }
      }
    }
  }

  // The button is only withheld for one of its own objects, which no other cuts could free.
  claim if result is :pinned(object) {
    trace.heap.is_pinned(object, needed) and match self {
      :object(id) => object == id
      :kind(kind) => trace.heap.is_member(object, kind)
    }
  }

  match self {
    :object(id) => fewest_cuts(trace, [id], needed)
    :kind(kind) => fewest_cuts(trace, trace.heap.snapshot.members(kind), needed)
  }
}
