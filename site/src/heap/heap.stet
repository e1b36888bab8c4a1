// What the page's words mean. The spec functions here are never run. They're the definitions that
// the rest of this folder is proved against.
import ./snapshot { ObjectId, ReferenceId, Snapshot }

part proofs/heap

// A snapshot in which some references have been cut.
pub data Heap { snapshot: Frozen<Snapshot>, cuts: Set<ReferenceId> = Set() }

// Whether a reference keeps its target alive for as long as its holder is.
pub fn Heap.holds(self, id: ReferenceId) -> Bool {
  id < @snapshot.references.size and not @snapshot.references[id].is_weak and not @cuts.has(id)
}

// Whether `links` lead from a root to `object`, each holding the next, and never touch `avoided`.
pub spec fn Heap.is_chain(self, links: [ReferenceId], object: Int, avoided: Int) -> Bool {
  decreases links.size

  if object == avoided or not 0 <= object < @snapshot.objects.size { return false }
  last = links.last() else return @snapshot.objects[object].is_root
  @holds(last)
    and @snapshot.references[last].to == object
    and @is_chain(links[..links.size - 1], @snapshot.references[last].from, avoided)
}

// No object has this id, so a chain that avoids it may go anywhere.
pub const nothing = -1

pub spec data Chain { links: [ReferenceId] }

pub spec fn Heap.is_alive_without(self, object: Int, avoided: Int) -> Bool {
  any chain: Chain { @is_chain(chain.links, object, avoided) }
}

pub spec fn Heap.is_alive(self, object: Int) -> Bool { @is_alive_without(object, nothing) }

pub spec fn Heap.is_shortest_chain(self, links: [ReferenceId], object: Int) -> Bool {
  @is_chain(links, object, nothing) and every other: Chain {
    if @is_chain(other.links, object, nothing) { links.size <= other.links.size }
  }
}

// Whether `object` is `holder` itself, or is reachable only through it.
pub spec fn Heap.retains(self, holder: Int, object: Int) -> Bool {
  object == holder or (@is_alive(object) and not @is_alive_without(object, holder))
}

pub spec fn Heap.ids(self) -> [Int] { range_list(0, @snapshot.objects.size) }

pub spec fn Heap.bytes_if(self, object: Int, is_counted: Bool) -> Int {
  if is_counted and 0 <= object < @snapshot.objects.size {
    @snapshot.objects[object].bytes
  } else {
    0
  }
}

// An object's own bytes, plus those of everything that's reachable only through it.
pub spec fn Heap.retained_size(self, holder: Int) -> Int {
  @ids().sum(object => @bytes_if(object, @retains(holder, object)))
}

// Whether `object` has a chain that touches no member of a kind, and isn't one itself.
pub spec fn Heap.outlives_kind(self, object: Int, kind: Str) -> Bool {
  any chain: Chain {
    @is_chain(chain.links, object, nothing) and @avoids_kind(chain.links, object, kind)
  }
}

pub spec fn Heap.avoids_kind(self, links: [ReferenceId], object: Int, kind: Str) -> Bool {
  not @is_member(object, kind) and every id in links {
    if @snapshot.references.get(id) is some(reference) { not @is_member(reference.from, kind) }
  }
}

pub spec fn Heap.is_member(self, object: Int, kind: Str) -> Bool {
  0 <= object < @snapshot.objects.size and @snapshot.objects[object].kind == kind
}

// Whether `object` is alive, and would go if all of a kind's members vanished.
pub spec fn Heap.kind_retains(self, kind: Str, object: Int) -> Bool {
  @is_alive(object) and not @outlives_kind(object, kind)
}

pub spec fn Heap.kind_retained_size(self, kind: Str) -> Int {
  @ids().sum(object => @bytes_if(object, @kind_retains(kind, object)))
}

// The bytes that are alive here, and not in `after`.
pub spec fn Heap.freed_size(self, after: Heap) -> Int { @freed_among(after, @ids()) }

pub spec fn Heap.freed_among(self, after: Heap, ids: [Int]) -> Int {
  ids.sum(object => @bytes_if(object, @is_alive(object) and not after.is_alive(object)))
}

// Whether `after` is this heap with one more reference cut.
pub spec fn Heap.becomes(self, after: Heap, cut: ReferenceId) -> Bool {
  identical(after.snapshot, @snapshot)
    and every id: ReferenceId { after.cuts.has(id) == (@cuts.has(id) or id == cut) }
}

// Whether `object` has a chain that uses none of these references.
pub spec fn Heap.survives(self, object: Int, cuts: [ReferenceId]) -> Bool {
  any chain: Chain {
    @is_chain(chain.links, object, nothing) and every id in chain.links { not cuts.has(id) }
  }
}

// Whether `after` is this heap with just these references cut too.
pub spec fn Heap.becomes_by(self, after: Heap, cuts: [ReferenceId]) -> Bool {
  identical(after.snapshot, @snapshot)
    and every id: ReferenceId { after.cuts.has(id) == (@cuts.has(id) or cuts.has(id)) }
}

// Whether `after` is this heap with any number of further cuts.
pub spec fn Heap.can_become(self, after: Heap) -> Bool {
  identical(after.snapshot, @snapshot) and every id in @cuts { after.cuts.has(id) }
}

// Whether `after` is this heap with any further cuts, none of them of a needed reference.
pub spec fn Heap.spares(self, after: Heap, needed: Set<ReferenceId>) -> Bool {
  @can_become(after) and every id in needed { after.cuts.has(id) == @cuts.has(id) }
}

// Whether `object` stays alive whatever is cut, so long as the needed references are spared.
pub spec fn Heap.is_pinned(self, object: Int, needed: Set<ReferenceId>) -> Bool {
  every after: Heap {
    if @spares(after, needed) { after.is_alive(object) }
  }
}

// Whether the only ones alive are roots once these references are cut too, whatever else is cut
// with them.
pub spec fn Heap.are_freed_by(self, objects: [ObjectId], cuts: [ReferenceId]) -> Bool {
  every after: Heap {
    if @can_become(after) and (every id in cuts { after.cuts.has(id) }) {
      after.keeps_only_roots(objects)
    }
  }
}

// How many of the first `end` references are cut in `after`, and not here.
pub spec fn Heap.further_cuts(self, after: Heap, end: Int) -> Int {
  range_list(0, end).count(id => after.cuts.has(id) and not @cuts.has(id))
}

pub spec fn Heap.keeps_only_roots(self, objects: [ObjectId]) -> Bool {
  every object in objects {
    if @is_alive(object) { @snapshot.objects.get(object)?.is_root == true }
  }
}

// Whether it takes at least `count` further cuts to free all these objects, apart from roots, while
// sparing the needed references.
pub spec fn Heap.takes_cuts(
  self,
  objects: [ObjectId],
  needed: Set<ReferenceId>,
  count: Int,
) -> Bool {
  every after: Heap {
    if @spares(after, needed) and after.keeps_only_roots(objects) {
      @further_cuts(after, @snapshot.references.size) >= count
    }
  }
}
