// A snapshot as it was taken, beside the same snapshot with some references cut.
import ./analysis { Analysis }
import ./heap { Heap, cuts_revive_nothing }
import ./snapshot { ObjectId, ReferenceId, Snapshot }
import ./trace { visited_is_alive }

part proofs/experiment

// Garbage was already unreachable in the snapshot, so no cut gets the credit for it.
pub type Fate = alive | freed | garbage

pub type Experiment {
  pub readonly snapshot: Frozen<Snapshot>,
  pub readonly before: Frozen<Analysis>,
  pub readonly now: Frozen<Analysis>,
}
  claim identical(@before.trace.heap.snapshot, @snapshot) and @before.trace.heap.cuts.is_empty()
  claim identical(@now.trace.heap.snapshot, @snapshot)

pub fn Experiment.new(snapshot: Frozen<Snapshot>) -> Experiment {
  claim identical(result.snapshot, snapshot) and result.now.trace.heap.cuts.is_empty()
  claim terminates

  before = Frozen.of(Analysis(Heap { snapshot }))
  Experiment { snapshot, before, now: before }
}

// The same snapshot with just these references cut.
pub fn Experiment.with_cuts(self, cuts: [ReferenceId]) -> Experiment {
  claim identical(result.snapshot, @snapshot)
  claim every id: ReferenceId { result.is_cut(id) == cuts.has(id) }
  claim terminates

  if cuts.is_empty() { return Experiment { ..self, now: @before } }
  Experiment { ..self, now: Frozen.of(Analysis(Heap { snapshot: @snapshot, cuts: Set.of(cuts) })) }
}

pub fn Experiment.is_cut(self, id: ReferenceId) -> Bool { @now.trace.heap.cuts.has(id) }

// What each fate means, in terms of chains.
pub spec fn Experiment.has_fate(self, object: Int, fate: Fate) -> Bool {
  match fate {
    :alive => @now.trace.heap.is_alive(object)
    :freed => @before.trace.heap.is_alive(object) and not @now.trace.heap.is_alive(object)
    :garbage => not @before.trace.heap.is_alive(object)
  }
}

pub fn Experiment.fate(self, object: ObjectId) -> Fate {
  require object < @snapshot.objects.size
  claim (result is :alive) == @now.trace.heap.is_alive(object)
  claim (result is :freed) == (@before.trace.heap.is_alive(object) and result is not :alive)
  claim (result is :garbage) == not @before.trace.heap.is_alive(object)

  // This says it again without chains or `Heap.holds`, in case those definitions have a slip. A
  // weak or cut reference never keeps an object alive, and any other from a living object always
  // does.
  claim (result is :alive)
    == (@snapshot.objects[object].is_root or any id, reference in @snapshot.references {
      reference.to == object
        and not reference.is_weak
        and not @is_cut(id)
        and @now.trace.heap.is_alive(reference.from)
    })

  prove every reference in @snapshot.references {
    @now.trace.heap.is_alive(reference.from) == (@now.trace.rank_of(reference.from) >= 0)
  } by {
    visited_is_alive(@now.trace, reference.from)
  }

  proof cuts_revive_nothing(@before.trace.heap, @now.trace.heap, object)
  if @now.trace.is_alive(object) { return :alive }
  if @before.trace.is_alive(object) { :freed } else { :garbage }
}

pub data Total { objects: Int = 0, bytes: Int = 0 }

// How many of the first `end` objects have this fate.
pub spec fn Experiment.count_with(self, fate: Fate, end: Int) -> Int {
  range_list(0, end).count(id => @has_fate(id, fate))
}

// The bytes of those same objects.
pub spec fn Experiment.bytes_with(self, fate: Fate, end: Int) -> Int {
  range_list(0, end).sum(id => @before.trace.heap.bytes_if(id, @has_fate(id, fate)))
}

pub fn Experiment.total(self, fate: Fate) -> Total {
  claim result.objects == @count_with(fate, @snapshot.objects.size)
  claim result.bytes == @bytes_with(fate, @snapshot.objects.size)
  claim if fate is :freed {
    result.bytes == @before.trace.heap.freed_size(@now.trace.heap)
  }

  var total = Total {}
  for id, object in @snapshot.objects {
    invariant total.objects == @count_with(fate, id) and total.bytes == @bytes_with(fate, id)

    if @fate(id) != fate { continue }
    total.objects += 1
    total.bytes += object.bytes
  }

  total
}

// No object or byte is left out of the totals, or is in two of them.
pub proof fn totals_add_up(experiment: Experiment) {
  spec objects = experiment.snapshot.objects
  spec alive = experiment.total(:alive)
  spec freed = experiment.total(:freed)
  spec garbage = experiment.total(:garbage)
  claim alive.objects + freed.objects + garbage.objects == objects.size
  claim alive.bytes + freed.bytes + garbage.bytes == objects.sum(object => object.bytes)

  fates_add_up(experiment, objects.size)
}
