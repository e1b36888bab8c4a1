// What to try next, and what's been learned so far.
import ./facts { ReferenceFacts, reference_facts }
import ./heap/experiment { Experiment }
import ./text/sizes { size_text }

const max_suggestions = 4

// The cuts that would each free the most. They may overlap, so their savings don't add up.
pub fn biggest_cuts(experiment: Experiment) -> List<ReferenceFacts> {
  var savings = experiment.now.trace.live_references().map(id => (experiment.now.saving(id), id))
  savings.retain(((bytes, _)) => bytes > 0)
  savings.sort_by(((bytes, _)) => -bytes)
  savings.truncate(max_suggestions)
  savings.map(((_, id)) => reference_facts(experiment, id))
}

// The experiment as plain text, to paste into a bug report.
pub fn report(experiment: Experiment) -> Text {
  freed = experiment.total(:freed)
  var text = "Cutting these would free {size_text(freed.bytes)}"
  text.add(" in {freed.objects.with_noun("object", "objects")}:\n")
  for id in experiment.now.trace.heap.cuts {
    text.add("- {reference_facts(experiment, id).title()}\n")
  }

  text
}
