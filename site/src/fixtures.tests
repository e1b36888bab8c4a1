// Snapshots that several files' tests share, and a way to read one. It has no tests of its own.
import ./heap/experiment { Experiment }
import ./text/reader { read_snapshot }

pub const views = """
  app 10 App root
  bus 20 Bus
  cache 30 Cache
  c1 5 closure
  c2 5 closure
  c3 5 closure
  v1 40 View
  v2 40 View
  v3 40 View
  v4 40 View
  theme 100 Theme
  logo 200 Image
  app -> bus
  app -> cache
  app -> logo
  bus -> c1 [0]
  bus -> c2 [1]
  bus -> c3 [2]
  c1 -> v1 this
  c2 -> v2 this
  c3 -> v3 this
  cache -> v1 [0]
  cache -> v2 [1]
  cache -> v3 [2] weak
  cache -> v4 [3] weak
  v1 -> v2 next
  v1 -> theme style
  v2 -> theme style
  v1 -> logo icon
  """

pub const nodes = """
  r 1 Node root
  x 7
  a 10 Node
  box 20 node
  b 30 Node
  r -> x
  x -> a
  a -> box
  box -> b
  """

// Each view is held by both a bus and a cache, and holds an element that points back at it.
pub fn many_views(count: Int) -> Text {
  var text = "app 10 App root\nbus 20 Bus\ncache 30 Cache\napp -> bus\napp -> cache\n"
  for id in 0..count {
    text.add("v{id} 200 View\nd{id} 9kB Detached\nv{id} -> d{id}\nd{id} -> v{id}\n")
    text.add("bus -> v{id} listener\ncache -> v{id} [{id}]\n")
  }

  text
}

pub fn experiment_on(text: Str) -> Experiment {
  :accepted(snapshot) = read_snapshot(text) else panic("it was refused")
  Experiment(snapshot)
}
