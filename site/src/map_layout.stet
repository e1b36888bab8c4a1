// Lays out the memory map. Each object is a block as wide as what it retains, and lies under its
// owner. Places and widths are in bytes.
import ./heap/experiment { Experiment, Fate, totals_add_up }
import ./heap/selection { Selection }
import ./heap/snapshot { ObjectId }

pub const max_rows = 7

// A block that's thinner than one part in this many is left out.
const thinnest_share = 300

pub data Block { key object: ObjectId, row: Int, start: Int, bytes: Int }
pub data Zone { key fate: Fate, start: Int, bytes: Int }
pub data MapLayout { bytes: Int = 0, zones: List<Zone> = [], blocks: List<Block> = [] }

// Several objects that have no blocks of their own, drawn as one.
pub data Strip { row: Int = 0, start: Int = 0, bytes: Int = 0, objects: Int = 0 }

// A living object's block is as wide as what it retains now, and any other's as what it did before
// the cuts.
pub spec fn are_to_scale(experiment: Experiment, blocks: [Block]) -> Bool {
  every block in blocks { block.bytes == true_width(experiment, block.object) }
}

pub spec fn true_width(experiment: Experiment, object: ObjectId) -> Int {
  (before, now) = (experiment.before.trace.heap, experiment.now.trace.heap)
  if now.is_alive(object) { now.retained_size(object) } else { before.retained_size(object) }
}

pub spec fn are_totals(experiment: Experiment, zones: [Zone]) -> Bool {
  every zone in zones {
    zone.bytes == experiment.bytes_with(zone.fate, experiment.snapshot.objects.size)
  }
}

// A fate that has no bytes needs none.
pub spec fn has_zone(experiment: Experiment, zones: [Zone], fate: Fate) -> Bool {
  experiment.bytes_with(fate, experiment.snapshot.objects.size) == 0
    or any zone in zones { zone.fate == fate }
}

// The living come first, then the freed, and then the garbage.
pub fn whole_map(experiment: Experiment) -> MapLayout {
  claim are_to_scale(experiment, result.blocks) and are_totals(experiment, result.zones)

  // No bytes are missing from the zones, or from the whole that they're drawn as shares of.
  claim result.bytes == experiment.snapshot.objects.sum(object => object.bytes)
  claim every fate: Fate { has_zone(experiment, result.zones, fate) }

  proof totals_add_up(experiment)
  wide = wide_objects(experiment, experiment.snapshot.total_bytes())
  var map = MapLayout {}
  for at, fate in Fate.all {
    invariant every done in Fate.all[..at] { has_zone(experiment, map.zones, done) }

    tops = wide.filter(id => experiment.fate(id) == fate and owner_of(experiment, id) is none)
    map.add_zone(fate, experiment.total(fate).bytes, side_by_side(experiment, tops, 0, map.bytes))
  }

  map.add_lower_rows(experiment, wide)
  map
}

pub fn map_inside(experiment: Experiment, top: ObjectId) -> MapLayout {
  claim are_to_scale(experiment, result.blocks) and result.bytes == true_width(experiment, top)

  var map = MapLayout {}
  map.add_zone(
    experiment.fate(top),
    width_of(experiment, top),
    side_by_side(experiment, [top], 0, 0),
  )
  map.add_lower_rows(experiment, wide_objects(experiment, map.bytes))
  map
}

// The map of just what a kind retains.
pub fn map_of_kind(experiment: Experiment, retained: Selection) -> MapLayout {
  claim are_to_scale(experiment, result.blocks) and result.bytes == retained.bytes

  wide = wide_objects(experiment, retained.bytes).filter(id => retained.has(id))
  tops = wide.filter(id => not (owner_of(experiment, id) is some(owner) and retained.has(owner)))
  var map = MapLayout {}
  map.add_zone(:alive, retained.bytes, side_by_side(experiment, tops, 0, 0))
  map.add_lower_rows(experiment, wide)
  map
}

// A leak's objects are mostly too thin for blocks, so highlighting only blocks would show nothing.
// Each selected one goes in the room that's left under its nearest owner that has a block, unless
// that's selected too. With no such owner, it goes in the top row.
pub fn MapLayout.strips(self, experiment: Experiment, selected: Selection) -> List<Strip> {
  var top_strip = Strip {}
  var strips_under = @blocks.map(block => Strip { row: block.row + 1, start: block.start })

  // For each object, these give a position in `blocks`, which is also one in `strips_under`.
  var own_block: List<Size?> = List.filled(experiment.snapshot.objects.size, none)
  var block_above: List<Size?> = List.filled(experiment.snapshot.objects.size, none)
  for at, block in @blocks { own_block[block.object] = at }

  // In this order, an owner comes before all that it retains.
  for object in experiment.now.trace.order {
    if experiment.now.owners[object] is some(owner) {
      block_above[object] = own_block[owner] else block_above[owner]
    }

    above = block_above[object]
    is_covered = above is some(at) and selected.has(@blocks[at].object)
    edit strip = if above is some(at) { strips_under[at] } else { top_strip }
    if own_block[object] is not none {
      strip.start += experiment.now.retained[object]  // A strip starts after the blocks beside it.
    } else if selected.has(object) and not is_covered {
      strip.bytes += experiment.snapshot.objects[object].bytes
      strip.objects += 1
    }
  }

  ([top_strip] + strips_under).filter(strip => strip.bytes > 0)
}

// The objects in a freed or garbage zone that no block covers. They fill the rest of its top row.
pub fn MapLayout.rest_of(self, experiment: Experiment, zone: Zone) -> Strip? {
  if zone.fate is :alive { return none }
  tops = @blocks.filter(block => block.row == 0 and experiment.fate(block.object) == zone.fate)
  covered_bytes = tops.sum(block => block.bytes)
  if covered_bytes == zone.bytes { return none }

  var is_covered = List.filled(experiment.snapshot.objects.size, false)
  for block in tops { is_covered[block.object] = true }

  // In this order, an owner comes before all that it retained.
  for object in experiment.before.trace.order {
    if experiment.before.owners[object] is some(owner) and is_covered[owner] {
      is_covered[object] = true
    }
  }

  var rest = Strip { start: zone.start + covered_bytes }
  for id, object in experiment.snapshot.objects {
    if is_covered[id] or experiment.fate(id) != zone.fate { continue }
    rest.bytes += object.bytes
    rest.objects += 1
  }

  rest
}

// Freed objects keep the shape that they had before the cuts, since all that one retained is freed
// with it.
fn owner_of(experiment: Experiment, object: ObjectId) -> ObjectId? {
  if experiment.fate(object) is :alive { return experiment.now.owners[object] }
  owner = try experiment.before.owners[object]
  if experiment.fate(owner) is :freed { owner } else { none }
}

fn width_of(experiment: Experiment, object: ObjectId) -> Int {
  claim result == true_width(experiment, object)

  analysis = if experiment.fate(object) is :alive { experiment.now } else { experiment.before }
  analysis.retained[object]
}

// The objects that are wide enough to see in a map of `bytes`, widest first.
fn wide_objects(experiment: Experiment, bytes: Int) -> List<ObjectId> {
  least = max(bytes.ceil_div(thinnest_share), 1)
  experiment.snapshot.object_ids()
    .filter(id => width_of(experiment, id) >= least)
    .sorted_by(id => -width_of(experiment, id))
}

fn side_by_side(experiment: Experiment, objects: [ObjectId], row: Int, left: Int) -> List<Block> {
  claim are_to_scale(experiment, result)

  var blocks = List<Block>(), start = left
  for object in objects {
    bytes = width_of(experiment, object)
    blocks.push(Block { object, row, start, bytes })
    start += bytes
  }

  blocks
}

fn MapLayout.add_zone(edit self, fate: Fate, bytes: Int, top_row: [Block]) {
  if bytes == 0 { return }
  @zones.push(Zone { fate, start: @bytes, bytes })
  @blocks.extend(top_row)
  @bytes += bytes
}

fn MapLayout.add_lower_rows(edit self, experiment: Experiment, wide: [ObjectId]) {
  proved require are_to_scale(experiment, @blocks)
  claim are_to_scale(experiment, @blocks) and @zones == old @zones

  var owned = Map<ObjectId, List<ObjectId>>()
  for object in wide {
    if owner_of(experiment, object) is some(owner) { owned.get_or_insert(owner, []).push(object) }
  }

  for row in 1..max_rows {
    invariant are_to_scale(experiment, @blocks)

    for above in @blocks.filter(block => block.row == row - 1) {
      objects = owned.get(above.object) else continue
      @blocks.append(side_by_side(experiment, objects, row, above.start))
    }
  }

  // With a fixed order, a block's element is never moved, so it can slide to its new place.
  @blocks.sort_by(block => block.object)
}
