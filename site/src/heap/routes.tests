import ./model { Arrow, heap_of, strong }

test "routes count only if they're whole, and start at a root" {
  diamond = heap_of(strong([(0, 1), (0, 2), (1, 3), (2, 3)]))
  expect count_routes(diamond, [true, true, true, true], [3]) == 2
  expect count_routes(diamond, [true, true, true, false], [3]) == 1
  expect count_routes(diamond, [true, false, true, true], [3]) is none
}

test "two routes can't share a reference" {
  expect count_routes(heap_of(strong([(0, 1), (1, 2), (1, 2)])), [true; 3], [2]) is none
}

test "a weak or cut reference is no route" {
  arrow = Arrow { from: 0, to: 1, strength: each(:weak, :cut) }
  expect count_routes(heap_of([arrow]), [true], [1]) == 0
}

test "a route counts once, however many of the objects it passes" {
  line = heap_of(strong([(0, 1), (1, 2), (0, 3)]))
  expect count_routes(line, [true; 3], [0, 1, 2, 2, 3]) == 2
}
