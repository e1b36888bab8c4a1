// Some of a snapshot's objects, with their bytes.
import ./snapshot { ObjectId, Snapshot }

pub type Selection {
  pub readonly snapshot: Frozen<Snapshot>,
  // These are bytes, since a browser makes a list of those much faster than one of Bools.
  flags: List<u8>,
  pub readonly count: Int = 0,
  pub readonly bytes: Int = 0,
}
  claim @flags.size == @snapshot.objects.size
  // Each object counts once, however often it's added.
  claim @count == @flags.count(flag => flag != 0)
  claim @bytes == selected_bytes(@snapshot, @flags, @flags.size)

spec fn selected_bytes(snapshot: Snapshot, flags: [u8], end: Int) -> Int {
  range_list(0, end)
    .sum(id => if 0 <= id < flags.size and id < snapshot.objects.size and flags[id] != 0 {
      Int(snapshot.objects[id].bytes)
    } else {
      0
    })
}

pub fn Selection.new(snapshot: Frozen<Snapshot>) -> Selection {
  claim identical(result.snapshot, snapshot) and every id: Int { not result.has(id) }

  Selection { snapshot, flags: List.filled(snapshot.objects.size, u8(0)) }
}

pub fn Selection.has(self, object: Int) -> Bool {
  0 <= object < @flags.size and @flags[object] != 0
}

pub fn Selection.add(edit self, object: ObjectId) {
  require object < @snapshot.objects.size
  claim identical(@snapshot, old @snapshot)
  claim every id: Int { @has(id) == (id == object or (old self).has(id)) }

  if @has(object) { return }
  @flags[object] = 1
  @count += 1
  @bytes += @snapshot.objects[object].bytes
}

pub fn Selection.remove(edit self, object: ObjectId) {
  require @has(object)
  claim identical(@snapshot, old @snapshot)
  claim every id: Int { @has(id) == (id != object and (old self).has(id)) }

  @flags[object] = 0
  @count -= 1
  @bytes -= @snapshot.objects[object].bytes
}
