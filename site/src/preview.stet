// What a cut would free, which the map highlights before the cut is made.
import ./heap/experiment { Experiment }
import ./heap/heap { Heap }
import ./heap/selection { Selection }
import ./heap/snapshot { ObjectId, ReferenceId }

// One reference frees a single object with all that it retains, which needs no search. What a
// bundle frees may have no owner in common, so its objects are listed.
pub type Preview = reference(top: ObjectId) | bundle(lost: Selection)

pub fn Preview.has(self, experiment: Experiment, object: ObjectId) -> Bool {
  match self {
    :reference(top) => experiment.now.retains(top, object)
    :bundle(lost) => lost.has(object)
  }
}

// The object that cutting a reference would free, with all that it retains.
pub fn freed_by(experiment: Experiment, id: ReferenceId) -> ObjectId? {
  require id < experiment.snapshot.references.size

  spec now = experiment.now.trace.heap
  claim every after: Heap {
    if now.becomes(after, id) {
      every object in 0..experiment.snapshot.objects.size {
        (now.is_alive(object) and not after.is_alive(object))
          == (result is some(top) and now.retains(top, object))
      }
    }
  }

  if experiment.now.is_last_hold(id) { experiment.snapshot.references[id].to } else { none }
}
