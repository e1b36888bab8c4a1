import ../heap/experiment { Experiment }

test "each sample reads, and has a suspect that takes two cuts to free" (sample: Sample) {
  expect sample.subject().cuts_to_free(Experiment(sample.snapshot()).now.trace, Set()).cuts().size
    == 2
}
