// The cuts so far, as the page lists them and as a report to copy.
import ./bundles { Bundles, Cuttable, Field, bundle_facts }
import ./facts { reference_facts }
import ./heap/experiment { Experiment }
import ./heap/snapshot { ReferenceId }
import ./text/sizes { size_text }

const max_listed_from_bundle = 10

// The cuts in the order that they were made, with one line for a large bundle that's wholly cut.
// Finding the bundles is slow, so it only asks for them if there are enough cuts to make a large
// one.
pub fn cut_lines(cuts: Set<ReferenceId>, all_bundles: fn() -> Bundles) -> List<Cuttable> {
  if cuts.size <= max_listed_from_bundle { return cuts.keys().map(id => Cuttable.reference(id)) }

  var folded = List<Field?>(), places = Map<ReferenceId, Size>()
  for field, ids in all_bundles() {
    if ids.size <= max_listed_from_bundle or not ids.all(id => cuts.has(id)) { continue }
    for id in ids { places[id] = folded.size }
    folded.push(field)
  }

  var lines = List<Cuttable>()
  for id in cuts {
    if places.get(id) is some(at) {
      // Only its first cut finds the bundle still there.
      if folded[at].take() is some(field) { lines.push(:bundle(field)) }
    } else {
      lines.push(:reference(id))
    }
  }

  lines
}

// The experiment as plain text, to paste into a bug report.
pub fn report(experiment: Experiment, all_bundles: Bundles) -> Text {
  freed = experiment.total(:freed)
  var text = "Cutting these would free {size_text(freed.bytes)}"
  text.add(" in {freed.objects.with_noun("object", "objects")}:\n")
  for line in cut_lines(experiment.now.trace.heap.cuts, () => all_bundles) {
    title = match line {
      :reference(id) => reference_facts(experiment, id).title()
      :bundle(field) => bundle_facts(experiment, field, all_bundles[field]).title()
    }

    text.add("- {title}\n")
  }

  text
}
