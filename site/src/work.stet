// What someone has done to one snapshot.
import ./heap/snapshot { ReferenceId, Snapshot }
import ./samples/samples { Sample }
import ./source { Source }

// `marks` are the needed references. Cuts and marks each keep the order that they were made in.
pub data Work { cuts: Set<ReferenceId> = Set(), marks: Set<ReferenceId> = Set() }

// An empty entry for every snapshot that the page can open.
pub fn no_work() -> Map<Source, Work> {
  sources = Sample.all.map(sample => Source.sample(sample)) + [:pasted]
  Map.of(sources, source => (source, Work {}))
}

// Leaves out any ids that the snapshot hasn't got, which another version of the page may have
// saved.
pub fn Work.fitted_to(self, snapshot: Snapshot) -> Work {
  Work { cuts: known_ids(@cuts, snapshot), marks: known_ids(@marks, snapshot) }
}

fn known_ids(ids: Set<ReferenceId>, snapshot: Snapshot) -> Set<ReferenceId> {
  Set.of(ids.keys().filter(id => id < snapshot.references.size))
}
