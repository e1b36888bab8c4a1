import ./fixtures { experiment_on }
import ./heap/model { Arrow, Few, Kind, heap_of, object_count }

fn sizes(text: Str) -> List<Text> {
  all_kinds(experiment_on(text)).map(kind => "{kind.title} {kind.retained else -1}")
}

test "a member under another isn't counted twice, and a type's case matters" {
  expect sizes(fixtures.nodes) == ["Node 68", "(no type) 67", "node 50"]
  node = kind_facts(experiment_on(fixtures.nodes), "Node")
  expect node.alive == 3 and node.roots == 1
}

test "objects with no type stay apart from a type that's spelled that way" {
  expect sizes("a 1 root\nb 2 \"(no type)\" root") == [`"(no type)" 2`, "(no type) 1"]
}

test "ties go by first appearance, and a living type of no bytes comes before a dead one" {
  expect sizes("a 9 Lost\nb 0 Flag root\nc 5 Zebra root\nd 5 Ant root\ne 99 Gone")
    == ["Zebra 5", "Ant 5", "Flag 0", "Lost -1", "Gone -1"]
}

test "each type's facts are the model's" (
  arrows: List<Arrow>,
  other_root: Few,
  kinds: [Kind; object_count],
) {
  now = heap_of(arrows, other_root: other_root, kinds: kinds)
  found = all_kinds(Experiment(now.snapshot).with_cuts(now.cuts.keys()))
  expect found.sum(kind => kind.alive + kind.freed + kind.garbage) == object_count
  for kind in found {
    fates = List.filled_by(object_count, id => {
      if model.kind_names[kinds[id]] == kind.name { model.fate(now, id) } else { "" }
    })

    expect kind.retained == model.kind_retained_size(now, kind.name)
    expect kind.bytes == model.bytes_where(now, id => fates[id] == "alive")
    expect kind.alive == fates.count(fate => fate == "alive")
    expect kind.freed == fates.count(fate => fate == "freed")
    expect kind.garbage == fates.count(fate => fate == "garbage")
  }
}
