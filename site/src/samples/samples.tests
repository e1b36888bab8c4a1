import ../heap/experiment { Experiment }
import ../heap/plan { fewest_cuts }

test "each sample reads, and has a suspect that takes two cuts to free" (sample: Sample) {
  expect fewest_cuts(Experiment(sample.snapshot()).now.trace, [sample.suspect_id()]).size == 2
}
