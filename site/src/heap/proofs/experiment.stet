part of experiment

proof fn fates_add_up(experiment: Experiment, end: Int) {
  require 0 <= end <= experiment.snapshot.objects.size
  decreases end
  claim experiment.count_with(:alive, end)
      + experiment.count_with(:freed, end)
      + experiment.count_with(:garbage, end)
    == end
  claim experiment.bytes_with(:alive, end)
      + experiment.bytes_with(:freed, end)
      + experiment.bytes_with(:garbage, end)
    == experiment.snapshot.objects[..end].sum(object => object.bytes)

  if end > 0 {
    fates_add_up(experiment, end - 1)
    cuts_revive_nothing(experiment.before.trace.heap, experiment.now.trace.heap, end - 1)
  }
}
