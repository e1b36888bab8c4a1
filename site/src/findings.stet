// What to try next, and what's been learned so far.
import ./facts { ReferenceFacts, reference_facts }
import ./heap/experiment { Experiment }
import ./heap/heap { Heap }
import ./heap/snapshot { ObjectId, ReferenceId }
import ./text/sizes { size_text }

const max_suggestions = 4

// The cuts that would each free the most. They may overlap, so their savings don't add up.
pub fn biggest_cuts(experiment: Experiment) -> List<ReferenceFacts> {
  claim every link in result { link.is_true_of(experiment) and (link.saving else 0) > 0 }

  var savings = experiment.now.trace.live_references().map(id => (experiment.now.saving(id), id))
  savings.retain(((bytes, _)) => bytes > 0)
  savings.sort_by(((bytes, _)) => -bytes)
  savings.truncate(max_suggestions)
  prove every entry in savings {
    entry.1 < experiment.snapshot.references.size
      and entry.0 > 0
      and entry.0 == experiment.now.saving(entry.1)
  }

  savings.map(((_, id)) => reference_facts(experiment, id))
}

// The object that cutting a reference would free, with all that it retains.
pub fn freed_by(experiment: Experiment, id: ReferenceId) -> ObjectId? {
  require id < experiment.snapshot.references.size

  spec now = experiment.now.trace.heap
  claim every after: Heap {
    if now.becomes(after, id) {
      every object in 0..experiment.snapshot.objects.size {
        (now.is_alive(object) and not after.is_alive(object))
          == (result is some(top) and now.retains(top, object))
      }
    }
  }

  if experiment.now.is_last_hold(id) { experiment.snapshot.references[id].to } else { none }
}

// The experiment as plain text, to paste into a bug report.
pub fn report(experiment: Experiment) -> Text {
  freed = experiment.total(:freed)
  var text = "Cutting these would free {size_text(freed.bytes)}"
  text.add(" in {freed.objects.with_noun("object", "objects")}:\n")
  for id in experiment.now.trace.heap.cuts {
    text.add("- {reference_facts(experiment, id).title()}\n")
  }

  text
}
