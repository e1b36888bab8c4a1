import ./heap/model { Arrow, Few, heap_of, strong }

test "only the four biggest cuts are suggested" {
  star = heap_of(strong([(0, 2), (0, 5), (0, 1), (0, 6), (0, 3), (0, 4)]))
  expect biggest_cuts(Experiment(star.snapshot)).map(link => link.to.id) == [6, 5, 4, 3]
}

test "the suggestions are the model's biggest savings, in order" (
  arrows: List<Arrow>,
  other_root: Few,
) {
  now = heap_of(arrows, other_root: other_root)
  savings = List.filled_by(arrows.size, id => model.saving(now, id))
  var biggest = savings.filter_map(saving => saving).sorted().reversed()
  biggest.truncate(4)
  suggested = biggest_cuts(Experiment(now.snapshot).with_cuts(now.cuts.keys()))
  expect suggested.map(link => savings[link.id] else 0) == biggest
}
