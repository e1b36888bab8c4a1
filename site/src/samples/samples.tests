import ../heap/experiment { Experiment }
import ../heap/plan { fewest_cuts }

test "each sample reads, and has a suspect that takes two cuts to free" (sample: Sample) {
  snapshot = sample.snapshot()
  expect fewest_cuts(Experiment(snapshot).now.trace, sample.subject().objects(snapshot)).size == 2
}
