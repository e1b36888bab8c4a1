// Reads a whole snapshot. Its lines may come in any order.
import ./lines { Link, read_line }
import ./sizes { max_bytes }
import ../heap/snapshot { Object, ObjectId, Reference, Snapshot }

// Lines count from 1. A problem with the snapshot as a whole has none.
pub data Problem { line: Size?, message: Text }

// A snapshot with any line left out would give wrong answers, so it's all or nothing.
pub type Reading = accepted(Frozen<Snapshot>) | refused(List<Problem>)

type Reader {
  snapshot: Snapshot = Snapshot(),
  ids: Map<Text, ObjectId> = Map(),
  total_bytes: Int = 0,
  problems: List<Problem> = [],
}

pub fn read_snapshot(text: Str) -> Reading {
  var reader = Reader {}, links = List<(Size, Link)>()
  for index, written in text.lines() {
    line = read_line(written) catch mistake {
      reader.report(index + 1, mistake.message)
      continue
    }

    match take line {
      :blank => {}
      :object(object) => reader.add_object(index + 1, object)
      :link(link) => links.push((index + 1, link))
    }
  }

  // A mistake in an object's line would otherwise be reported again at each reference to it.
  if reader.problems.is_empty() {
    for (line, link) in links { reader.add_link(line, link) }
  }

  reader.finish()
}

fn Reader.report(edit self, line: Size?, message: Str) { @problems.push(Problem { line, message }) }

fn Reader.add_object(edit self, line: Size, take object: Object) {
  if @ids.has(object.name) {
    @report(line, "There’s already an object called “{object.name}”.")
  } else if object.bytes > max_bytes - @total_bytes {
    @report(line, "The sizes add up to more than this page can count.")
  } else {
    @ids[object.name] = @snapshot.objects.size
    @total_bytes += object.bytes
    @snapshot.add_object(object)
  }
}

fn Reader.add_link(edit self, line: Size, link: Link) {
  from = @find(line, link.from) else return
  to = @find(line, link.to) else return
  @snapshot.add_reference(Reference { from, to, label: link.label, is_weak: link.is_weak })
}

fn Reader.find(edit self, line: Size, name: Str) -> ObjectId? {
  if not @ids.has(name) {
    @report(line, "No object is called “{name}”. Add a line with its name and size.")
  }

  @ids.get(name)
}

fn Reader.finish(take self) -> Reading {
  if not @problems.is_empty() { return :refused(@problems) }
  if @snapshot.objects.any(object => object.is_root) { return :accepted(Frozen.of(@snapshot)) }
  message = "There’s no root, so nothing would be alive. Mark one, as in window 64 root."
  :refused([Problem { line: none, message }])
}
