import ./bundles { find_bundles }
import ./fixtures { experiment_on, many_views }
import ./heap/model { Arrow, Kind, heap_of, object_count }

test "a bundle only takes one line if it has more than ten references" {
  (count, lines) = each((10, 42), (11, 6))
  snapshot = experiment_on(many_views(count)).snapshot
  everything = Set.of(model.ids_of(snapshot.references))
  expect cut_lines(everything, () => find_bundles(snapshot)).size == lines
}

test "up to ten cuts are listed without finding the bundles" {
  ids: List<ReferenceId> = [9, 0, 8, 1, 7, 2, 6, 3, 5, 4]
  expect cut_lines(Set.of(ids), () => panic("it asked for them"))
    == ids.map(id => Cuttable.reference(id))
}

test "a reference or a bundle says weak exactly when it is, whatever is cut" (
  arrows: List<Arrow>,
  kinds: [Kind; object_count],
  are_cut: List<Bool>,
) {
  snapshot = heap_of(arrows, kinds: kinds).snapshot
  ids = model.ids_of(arrows)
  cuts = ids.filter(id => are_cut.get(id) != false)
  cut = Experiment(snapshot).with_cuts(cuts)
  for id in ids {
    link = reference_facts(cut, id)
    for words in [link.title(), link.effect()] {
      expect words.contains("weak") == (arrows[id].strength is :weak)
    }
  }

  for field, members in find_bundles(snapshot) {
    bundle = bundle_facts(cut, field, members)
    for words in [bundle.title(), bundle.effect()] {
      expect words.contains("weak") == (arrows[members[0]].strength is :weak)
    }
  }

  lines = cuts.map(id => {
    arrow = arrows[id]
    "- o{arrow.from} → o{arrow.to}{if arrow.strength is :weak { ", weak" } else { "" }}\n"
  })

  expect report(cut, Map()).ends_with(":\n{lines.join("")}")
}
