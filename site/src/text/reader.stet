// Reads a whole snapshot. Its lines may come in any order.
import ./lines { Line, Link, read_lines }
import ./sizes { max_bytes }
import ../heap/snapshot { Object, ObjectId, Reference, Snapshot }

// Lines count from 1. A problem with the snapshot as a whole has none.
pub data Problem { line: Size?, message: Text }

// A snapshot with any line left out would give wrong answers, so it's all or nothing.
pub type Reading = accepted(Frozen<Snapshot>) | refused(List<Problem>)

type Reader {
  snapshot: Snapshot = Snapshot(),
  ids: Map<Text, ObjectId> = Map(),
  total_bytes: Int = 0,
  problems: List<Problem> = [],
}
  claim every id, object in @snapshot.objects { @ids.get(object.name) == id }
  claim every name, id in @ids {
    id < @snapshot.objects.size and @snapshot.objects[id].name == name
  }
  claim @total_bytes == @snapshot.objects.sum(object => object.bytes)

spec fn objects_in(lines: [Line]) -> [Object] {
  lines.flat_map(line => if line is :object(object) { [object] } else { [] })
}

spec fn links_in(lines: [Line]) -> [Link] {
  lines.flat_map(line => if line is :link(link) { [link] } else { [] })
}

spec fn has_name(objects: [Object], name: Str) -> Bool {
  any object in objects { object.name == name }
}

// No line has a mistake, no name is repeated, and the bytes can be counted.
spec fn are_clean(lines: [Line]) -> Bool {
  objects = objects_in(lines)
  (every line in lines { line is not :mistake(_) })
    and (every later in 0..objects.size {
      every earlier in 0..later { objects[earlier].name != objects[later].name }
    })
    and objects.sum(object => object.bytes) <= max_bytes
}

spec fn are_known(objects: [Object], links: [Link]) -> Bool {
  every link in links { has_name(objects, link.from) and has_name(objects, link.to) }
}

spec fn is_reference_for(objects: [Object], reference: Reference, link: Link) -> Bool {
  objects.get(reference.from)?.name == link.from
    and objects.get(reference.to)?.name == link.to
    and reference.label == link.label
    and reference.is_weak == link.is_weak
}

spec fn has_links(snapshot: Snapshot, links: [Link]) -> Bool {
  snapshot.references.size == links.size and every id, link in links {
    is_reference_for(snapshot.objects, snapshot.references[id], link)
  }
}

pub fn read_snapshot(text: Str) -> Reading {
  // Whatever is pasted, the page has a living object to open at.
  claim if result is :accepted(snapshot) {
    any object in snapshot.objects { object.is_root }
  }

  claim terminates

  assemble(read_lines(text))
}

fn assemble(lines: [Line]) -> Reading {
  spec objects = objects_in(lines)
  claim (result is :accepted(_))
    == (are_clean(lines)
      and are_known(objects, links_in(lines))
      and any object in objects { object.is_root })

  // Nothing is dropped, made up, turned round or made strong.
  claim if result is :accepted(snapshot) {
    snapshot.objects == objects and has_links(snapshot, links_in(lines))
  }

  var reader = read_objects(lines)

  // A mistake in an object's line would otherwise be reported again at each reference to it.
  if reader.problems.is_empty() { reader.add_links(lines) }
  reader.finish()
}

fn read_objects(lines: [Line]) -> Reader {
  claim result.problems.is_empty() == are_clean(lines) and result.snapshot.references.is_empty()
  claim if result.problems.is_empty() { result.snapshot.objects == objects_in(lines) }

  var reader = Reader {}
  for index, line in lines {
    invariant reader.problems.is_empty() == are_clean(lines[..index])
    invariant if reader.problems.is_empty() {
      reader.snapshot.objects == objects_in(lines[..index])
    }

    invariant reader.snapshot.references.is_empty()

    match line {
      :mistake(message) => reader.report(index + 1, message)
      :object(object) => reader.add_object(index + 1, object)
      :blank | :link(_) => {}
    }
  }

  reader
}

fn Reader.add_links(edit self, lines: [Line]) {
  proved require @problems.is_empty() and @snapshot.references.is_empty()
  claim @snapshot.objects == old @snapshot.objects
  claim @problems.is_empty() == are_known(@snapshot.objects, links_in(lines))
  claim if @problems.is_empty() { has_links(@snapshot, links_in(lines)) }

  for index, line in lines {
    invariant @snapshot.objects == old @snapshot.objects
    invariant @problems.is_empty() == are_known(@snapshot.objects, links_in(lines[..index]))
    invariant if @problems.is_empty() { has_links(@snapshot, links_in(lines[..index])) }

    if line is :link(link) { @add_link(index + 1, link) }
  }
}

fn Reader.report(edit self, line: Size?, message: Str) { @problems.push(Problem { line, message }) }

fn Reader.add_object(edit self, line: Size, take object: Object) {
  if @ids.has(object.name) {
    @report(line, "There’s already an object called “{object.name}”.")
  } else if object.bytes > max_bytes - @total_bytes {
    @report(line, "The sizes add up to more than this page can count.")
  } else {
    @ids[object.name] = @snapshot.objects.size
    @total_bytes += object.bytes
    @snapshot.add_object(object)
  }
}

fn Reader.add_link(edit self, line: Size, link: Link) {
  from = @find(line, link.from) else return
  to = @find(line, link.to) else return
  @snapshot.add_reference(Reference { from, to, label: link.label, is_weak: link.is_weak })
}

fn Reader.find(edit self, line: Size, name: Str) -> ObjectId? {
  if not @ids.has(name) {
    @report(line, "No object is called “{name}”. Add a line with its name and size.")
  }

  @ids.get(name)
}

fn Reader.finish(take self) -> Reading {
  if not @problems.is_empty() { return :refused(@problems) }
  if @snapshot.objects.any(object => object.is_root) { return :accepted(Frozen.of(@snapshot)) }
  message = "There’s no root, so nothing would be alive. Mark one, as in window 64 root."
  :refused([Problem { line: none, message }])
}
