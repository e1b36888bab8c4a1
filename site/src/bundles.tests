import ./fixtures { experiment_on }
import ./heap/model { Arrow, Few, Kind, heap_of, object_count }

fn ranked(text: Str, cuts: [ReferenceId] = []) -> List<Text> {
  cut = experiment_on(text).with_cuts(cuts)
  ranked_bundles(cut, find_bundles(cut.snapshot), _ => true)
    .map(it => "{it.title()}: {it.effect()}")
}

test "only digits in square brackets are one label" {
  var text = "a 1 A root\nb 2 Z\n"
  for label in [
    "[0]", "[17]", "[]", "[99999999999999999999]", "[-1]", "[1a]", "x[0]", "[0][1]", "7", "", "",
  ] {
    text.add("a -> b {label}\n")
  }

  expect find_bundles(experiment_on(text).snapshot).map((field, ids) => "{field.label} {ids.size}")
    == ["[] 4", "[-1] 1", "[1a] 1", "x[0] 1", "[0][1] 1", "7 1", " 2"]
}

test "the saving comes first, then the count, then the snapshot's order, and weak ones last" {
  text = """
    a 1 A root
    b 2 Z
    c 0 Z
    d 4 Z
    a -> b two weak
    a -> b two weak
    a -> b two weak
    a -> b z
    a -> c empty
    a -> b two
    a -> b two
    a -> d only
    """
  expect ranked(text) == [
    "A → Z (only), 1 reference: frees 4 B",
    "A → Z (two), 2 references: frees nothing",
    "A → Z (z), 1 reference: frees nothing",
    "A → Z (empty), 1 reference: frees 0 B",
    "A → Z (two), 3 weak references: weak",
  ]
}

test "a bundle says so if its references all loop back, or have dead holders, or are a mix" {
  text = "a 1 A root\nb 2 Z\nc 4 Z\nb -> a\nc -> a\na -> b\na -> c"
  expect ranked(text) == ["A → Z, 2 references: frees 6 B", "Z → A, 2 references: loops back"]
  expect ranked(text, cuts: [2])
    == ["A → Z, 2 references: frees 4 B more", "Z → A, 2 references: loops back or dead"]
  expect ranked(text, cuts: [2, 3])
    == ["A → Z, 2 references: all cut", "Z → A, 2 references: dead holder"]
}

test "each bundle's facts are the model's" (
  arrows: List<Arrow>,
  other_root: Few,
  kinds: [Kind; object_count],
) {
  now = heap_of(arrows, other_root: other_root, kinds: kinds)
  cut = Experiment(now.snapshot).with_cuts(now.cuts.keys())
  found = ranked_bundles(cut, find_bundles(now.snapshot), _ => true)
  expect found.sum(bundle => bundle.count) == arrows.count(it => kinds[it.from] != kinds[it.to])
  for bundle in found {
    ids = model.ids_of(arrows).filter(id => {
      model.kind_names[kinds[arrows[id].from]] == bundle.field.from
        and model.kind_names[kinds[arrows[id].to]] == bundle.field.to
        and (arrows[id].strength is :weak) == bundle.field.is_weak
    })

    grips = ids.map(id => model.grip(now, id))
    expect bundle.count == ids.size and bundle.cut == ids.count(id => now.cuts.has(id))
    expect bundle.saving == model.joint_saving(now, ids)
    if grips.has("strong") { expect bundle.grip() is :strong }
    if grips.all(grip => grip == grips[0]) { expect bundle.grip().name == grips[0] }
  }
}

// A search of the whole heap for each would take billions of steps.
test "two maps with the same keys make a great many bundles, which are ranked in time" {
  set_time_limit(120s)
  count = 40_000
  var text = "left 1 Map root\nright 1 Map root\n"
  for id in 1..=count {
    text.add("v{id} {id} View\nleft -> v{id} key{id}\nright -> v{id} key{id}\n")
  }

  start = experiment_on(text)
  expect ranked_bundles(start, find_bundles(start.snapshot), _ => true).map(it => it.saving else 0)
    == List.filled_by(count, at => count - at)
}
