// Where the open snapshot came from.
import json { Json }
import ./heap/analysis { Analysis }
import ./heap/snapshot { Snapshot }
import ./samples/samples { Sample }
import ./subject { Subject }
import ./text/reader { read_snapshot }

pub type Source = sample(Sample) | pasted
pub Source is Json

pub fn Source.title(self) -> Text {
  if self is :sample(sample) { sample.title } else { "Your snapshot" }
}

// It's none if the pasted text has a mistake.
pub fn Source.snapshot(self, pasted: Str) -> Frozen<Snapshot>? {
  if self is :sample(sample) { return sample.snapshot() }
  if read_snapshot(pasted) is :accepted(snapshot) { snapshot } else { none }
}

// What to center first. In a pasted snapshot, that's the object that retains the most without
// being a root, since there's no question why a root is alive.
pub fn Source.suspect(self, analysis: Analysis) -> Subject {
  if self is :sample(sample) { return sample.subject() }
  objects = analysis.trace.heap.snapshot.objects
  largest = analysis.trace.order.max_by(id => (not objects[id].is_root, analysis.retained[id]))
    else panic("the reader refuses a snapshot that has no root")
  :object(largest)
}
