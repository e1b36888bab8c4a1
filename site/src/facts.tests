import ./fixtures { experiment_on }
import ./heap/model { Arrow, Few, heap_of, strong }

test "a chain takes the way that's left, and once there's none, shows the one that it had" {
  start = Experiment(heap_of(strong([(0, 1), (0, 2), (2, 1)])).snapshot)
  expect chain_to(start.with_cuts([0]), 1).map(link => link.effect()) == ["frees 6 B", "frees 2 B"]
  expect chain_to(start.with_cuts([0, 2]), 1).map(link => (link.id, link.grip)) == [(0, :cut)]
  expect chain_to(start, 3).is_empty()
}

test "freeing an object of no bytes isn't the same as freeing nothing" {
  expect reference_facts(experiment_on("app 1 root\nflag 0\napp -> flag"), 0).effect()
    == "frees 0 B"
}

// This checks the definitions that the claims rest on, by a model that shares none of them.
test "each reference's facts are the model's" (arrows: List<Arrow>, other_root: Few) {
  now = heap_of(arrows, other_root: other_root)
  cut = Experiment(now.snapshot).with_cuts(now.cuts.keys())
  for id, arrow in arrows {
    link = reference_facts(cut, id)
    expect link.grip.name == model.grip(now, id) and link.saving == model.saving(now, id)
    expect link.from.retained == model.retained_size(now, arrow.from)
    expect link.to.fate.name == model.fate(now, arrow.to)
  }
}
