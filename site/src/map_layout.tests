import random
import ./fixtures { experiment_on }
import ./heap/loss { retained_by_kind }
import ./heap/model { Arrow, Few, heap_of, strong }

test "what's freed moves to its own zone, and keeps its shape" {
  snapshot = heap_of(strong([(0, 1), (0, 2), (0, 3), (3, 4), (3, 5)])).snapshot
  map = whole_map(Experiment(snapshot).with_cuts([2]))
  expect map.zones.map(zone => (zone.fate, zone.start, zone.bytes))
    == [(:alive, 0, 7), (:freed, 7, 56), (:garbage, 63, 64)]
  expect map.blocks.map(block => (block.row, block.start, block.bytes))
    == [(0, 0, 7), (1, 4, 2), (1, 0, 4), (0, 7, 56), (1, 39, 16), (1, 7, 32), (0, 63, 64)]
}

test "the map inside an object has only what that retains" {
  map = map_inside(Experiment(heap_of(strong([(0, 1), (1, 2), (1, 3), (0, 3)])).snapshot), 1)
  expect map.bytes == 6 and map.blocks.map(block => block.object) == [1, 2]
}

test "each block leaves exactly its own bytes uncovered" (arrows: List<Arrow>, other_root: Few) {
  heap = heap_of(arrows, other_root: other_root)
  cut = Experiment(heap.snapshot).with_cuts(heap.cuts.keys())
  map = whole_map(cut)
  var uncovered = List.filled(model.object_count, 0)
  for byte in 0..map.bytes {
    stack = map.blocks.filter(it => it.start <= byte < it.start + it.bytes).sorted_by(it => it.row)
    zone = map.zones.first_where(it => byte < it.start + it.bytes)
    for row, block in stack {
      expect block.row == row and zone?.fate == cut.fate(block.object)
    }

    uncovered[stack[stack.size - 1].object] += 1
  }

  expect uncovered == [1, 2, 4, 8, 16, 32, 64]
}

test "tinted blocks and strips cover just a type's bytes, and nothing in a row overlaps" (
  seed: u64,
) {
  var text = "o0 1 App root\n", rng = random.new(seed)
  for id in 1..60 {
    text.add("o{id} {if rng.below(8) == 0 { 400 } else { 1 }} Kind{id % 5}\n")
    text.add("o{id - 1 - rng.below(min(id, 12))} -> o{id}\n")
    if id % 6 == 0 { text.add("o{rng.below(id)} -> o{id}\n") }
  }

  cut = experiment_on(text).with_cuts([20])
  retained = retained_by_kind(cut.now.trace, "Kind0")
  for map in [whole_map(cut), map_of_kind(cut, retained)] {
    strips = map.strips(cut, retained).map(it => (it.row, it.start, it.bytes))
    var is_covered = List.filled(Size(map.bytes), false)
    tinted =
      map.blocks.filter(it => retained.has(it.object)).map(it => (it.row, it.start, it.bytes))
    for piece in tinted + strips { is_covered[piece.1..piece.1 + piece.2].fill(true) }
    expect is_covered.count(it => it) == retained.bytes

    pieces = (map.blocks.map(it => (it.row, it.start, it.bytes)) + strips).sorted()
    for at in 1..pieces.size {
      (row, start, bytes) = pieces[at - 1]
      expect pieces[at].0 > row or pieces[at].1 >= start + bytes
    }
  }
}

test "a dead zone's strip has just what no block retained, and fills the rest of the zone" (
  seed: u64,
) {
  var text = "o0 1 root\n", rng = random.new(seed)
  for id in 1..30 {
    text.add("o{id} {if rng.below(6) == 0 { 2000 } else { rng.below(3) }}\n")
    text.add("o{rng.below(id)} -> o{id} {if rng.below(12) == 0 { "weak" } else { "" }}\n")
    if id % 4 == 0 { text.add("o{rng.below(30)} -> o{id}\n") }
  }

  cut = experiment_on(text).with_cuts(List.filled_by(6, _ => Size(rng.below(30))))
  map = whole_map(cut)
  covered = map.blocks.flat_map(block => {
    cut.snapshot.object_ids().filter(id => {
      cut.fate(block.object) is not :alive
        and model.retains(cut.before.trace.heap, block.object, id)
    })
  })

  for zone in map.zones {
    left = cut.snapshot.object_ids().filter(id => cut.fate(id) == zone.fate and not covered.has(id))
    bytes = model.bytes_where(cut.now.trace.heap, id => left.has(Size(id)))
    strip = Strip { start: zone.start + zone.bytes - bytes, bytes, objects: left.size }
    expect map.rest_of(cut, zone)
      == if zone.fate is :alive or bytes == 0 { none } else { some(strip) }
  }
}
