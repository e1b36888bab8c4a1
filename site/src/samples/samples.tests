import ../heap/experiment { Experiment }
import ../heap/plan { fewest_cuts }
import ../text/reader { read_snapshot }

test "each sample reads, and has a suspect that takes two cuts to free" (sample: Sample) {
  :accepted(snapshot) = read_snapshot(sample.listing()) else panic("the sample has a mistake")
  suspect = snapshot.objects.find_where(it => it.name == sample.suspect) else panic("no suspect")
  expect fewest_cuts(Experiment(snapshot).now.trace, suspect).size == 2
}
