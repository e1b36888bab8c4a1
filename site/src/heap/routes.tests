import ./model { Arrow, heap_of, strong }

test "routes count only if they're whole, and start at a root" {
  diamond = heap_of(strong([(0, 1), (0, 2), (1, 3), (2, 3)]))
  expect count_routes(diamond, [1, 1, 1, 1], [3], Set()) == 2
  expect count_routes(diamond, [1, 1, 1, 0], [3], Set()) == 1
  expect count_routes(diamond, [1, 0, 1, 1], [3], Set()) is none
}

test "two routes can't share a reference, unless it's needed" {
  fork = heap_of(strong([(0, 1), (1, 2), (1, 2)]))
  expect count_routes(fork, [1, 1, 1], [2], Set()) is none
  expect count_routes(fork, [2, 1, 1], [2], Set()) is none
  expect count_routes(fork, [2, 1, 1], [2], Set.of([0])) == 2
}

test "a weak or cut reference is no route" {
  arrow = Arrow { from: 0, to: 1, strength: each(:weak, :cut) }
  expect count_routes(heap_of([arrow]), [1], [1], Set()) == 0
}

test "a route counts once, however many of the objects it passes" {
  line = heap_of(strong([(0, 1), (1, 2), (0, 3)]))
  expect count_routes(line, [1; 3], [0, 1, 2, 2, 3], Set()) == 2
}
