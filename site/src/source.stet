// Where the open snapshot came from.
import json { Json }
import ./heap/analysis { Analysis }
import ./samples/samples { Sample }
import ./subject { Subject }

pub type Source = sample(Sample) | pasted
pub Source is Json

pub fn Source.title(self) -> Text {
  if self is :sample(sample) { sample.title } else { "Your snapshot" }
}

// What to center first. In a pasted snapshot, that's the object that retains the most without
// being a root, since there's no question why a root is alive.
pub fn Source.suspect(self, analysis: Analysis) -> Subject {
  if self is :sample(sample) { return sample.subject() }
  objects = analysis.trace.heap.snapshot.objects
  largest = analysis.trace.order.max_by(id => (not objects[id].is_root, analysis.retained[id]))
    else panic("the reader refuses a snapshot that has no root")
  :object(largest)
}
