import ./heap/model { Arrow, Few, heap_of, strong }

test "only the four biggest cuts are suggested" {
  star = heap_of(strong([(0, 2), (0, 5), (0, 1), (0, 6), (0, 3), (0, 4)]))
  expect biggest_cuts(Experiment(star.snapshot), Set()).map(link => link.to.id) == [6, 5, 4, 3]
}

test "a cut inside one that's above it gives its place to the next" {
  nested = heap_of(strong([(0, 4), (4, 5), (5, 6), (0, 1), (0, 2), (0, 3)]))
  expect biggest_cuts(Experiment(nested.snapshot), Set()).map(link => link.to.id) == [4, 3, 2, 1]
}

test "a needed reference gives its place to the next, even one inside it" {
  nested = heap_of(strong([(0, 4), (4, 5), (5, 6), (0, 1), (0, 2), (0, 3)]))
  suggested = biggest_cuts(Experiment(nested.snapshot), Set.of([0, 4]))
  expect suggested.map(link => link.to.id) == [5, 3, 1]
}

test "the suggestions are the model's biggest savings, in order" (
  arrows: List<Arrow>,
  other_root: Few,
  marks: List<Bool>,
) {
  now = heap_of(arrows, other_root: other_root)
  needed = model.marked(marks)
  savings =
    List.filled_by(arrows.size, id => if needed.has(id) { none } else { model.saving(now, id) })

  // A saving has a bit for each object that it frees.
  var biggest = List<Int>()
  for saving in savings.filter_map(it => it).sorted().reversed() {
    if not biggest.any(above => above & saving == saving) { biggest.push(saving) }
  }

  biggest.truncate(4)
  suggested = biggest_cuts(Experiment(now.snapshot).with_cuts(now.cuts.keys()), needed)
  expect suggested.map(link => savings[link.id] else 0) == biggest
}
