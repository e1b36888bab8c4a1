import ./bundles { find_bundles }
import ./heap/model { Arrow, Few, Kind, heap_of, object_count, strong }
import ./leaks { experiment_on, many_views }

test "only the four biggest cuts are suggested" {
  star = heap_of(strong([(0, 2), (0, 5), (0, 1), (0, 6), (0, 3), (0, 4)]))
  expect biggest_cuts(Experiment(star.snapshot), Set()).map(link => link.to.id) == [6, 5, 4, 3]
}

test "a cut inside one that's above it gives its place to the next" {
  nested = heap_of(strong([(0, 4), (4, 5), (5, 6), (0, 1), (0, 2), (0, 3)]))
  expect biggest_cuts(Experiment(nested.snapshot), Set()).map(link => link.to.id) == [4, 3, 2, 1]
}

test "a needed reference gives its place to the next, even one inside it" {
  nested = heap_of(strong([(0, 4), (4, 5), (5, 6), (0, 1), (0, 2), (0, 3)]))
  suggested = biggest_cuts(Experiment(nested.snapshot), Set.of([0, 4]))
  expect suggested.map(link => link.to.id) == [5, 3, 1]
}

test "the suggestions are the model's biggest savings, in order" (
  arrows: List<Arrow>,
  other_root: Few,
  marks: List<Bool>,
) {
  now = heap_of(arrows, other_root: other_root)
  needed = model.marked(marks)
  savings =
    List.filled_by(arrows.size, id => if needed.has(id) { none } else { model.saving(now, id) })

  // A saving has a bit for each object that it frees.
  var biggest = List<Int>()
  for saving in savings.filter_map(it => it).sorted().reversed() {
    if not biggest.any(above => above & saving == saving) { biggest.push(saving) }
  }

  biggest.truncate(4)
  suggested = biggest_cuts(Experiment(now.snapshot).with_cuts(now.cuts.keys()), needed)
  expect suggested.map(link => savings[link.id] else 0) == biggest
}

test "a bundle only takes one line if it has more than ten references" {
  (count, lines) = each((10, 42), (11, 6))
  snapshot = experiment_on(many_views(count)).snapshot
  everything = Set.of(List.filled_by(snapshot.references.size, id => Size(id)))
  expect cut_lines(everything, find_bundles(snapshot)).size == lines
}

test "a reference or a bundle says weak exactly when it is, whatever is cut" (
  arrows: List<Arrow>,
  kinds: [Kind; object_count],
  are_cut: List<Bool>,
) {
  snapshot = heap_of(arrows, kinds: kinds).snapshot
  ids = List.filled_by(arrows.size, id => Size(id))
  cuts = ids.filter(id => are_cut.get(id) != false)
  cut = Experiment(snapshot).with_cuts(cuts)
  for id in ids {
    link = reference_facts(cut, id)
    for words in [link.title(), link.effect()] {
      expect words.contains("weak") == (arrows[id].strength is :weak)
    }
  }

  for field, members in find_bundles(snapshot) {
    bundle = bundle_facts(cut, field, members)
    for words in [bundle.title(), bundle.effect()] {
      expect words.contains("weak") == (arrows[members[0]].strength is :weak)
    }
  }

  lines = cuts.map(id => {
    arrow = arrows[id]
    "- o{arrow.from} → o{arrow.to}{if arrow.strength is :weak { ", weak" } else { "" }}\n"
  })

  expect report(cut, Map()).ends_with(":\n{lines.join("")}")
}
