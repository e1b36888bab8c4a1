import ./writer { written_snapshot }
import ../heap/model { Arrow, Few, heap_of }
import ../fixtures { experiment_on }

fn problem_lines(text: Str) -> List<Size?> {
  :refused(problems) = read_snapshot(text) else return []
  problems.map(problem => problem.line)
}

expect problem_lines("\u{feff}a\u{a0}8 root\r\n\r\na -> a\r\n") == []
expect problem_lines("") == [none]
expect problem_lines("a 8\nb 8\na -> b") == [none]
expect problem_lines("a 8 root\n\na 9\nb big\na -> b") == [3, 4]
expect problem_lines("a 8 root\na -> A\nc -> a") == [2, 3]
expect problem_lines("a 5000TB root\nb 5000TB") == [2]

test "a space that looks like any other, or like nothing, doesn't make a weak reference strong" {
  ending =
    each("entry\u{3000}weak", "entry\u{202f}weak", "entry\u{c}weak", "weak\u{200b}", "\u{feff}weak")
  :accepted(found) = read_snapshot("a 8 root\nb 8\na -> b {ending}") else panic("it was refused")
  expect found.references[0].is_weak
}

test "a snapshot reads back, even with its references first" (
  arrows: List<Arrow>,
  other_root: Few,
) {
  made = heap_of(arrows, other_root: other_root).snapshot
  var text = ""
  for reference in made.references {
    text.add("o{reference.from} -> o{reference.to} {if reference.is_weak { "weak" } else { "" }}\n")
  }

  for object in made.objects {
    text.add("{object.name} {object.bytes} {if object.is_root { "root" } else { "" }}\n")
  }

  expect read_snapshot(text) == :accepted(made)
}

test "types, labels, quoted words and units read back, however they're written" (seed: u64) {
  (text, meant) = written_snapshot(seed)
  expect read_snapshot(text) == :accepted(Frozen.of(meant))
}

test "one bad line anywhere refuses the whole snapshot, and is pointed out" (seed: u64, place: u8) {
  bad = each("extra", "extra 8 two words", "extra ->", "nobody -> nobody", `"extra 8`)
  (text, _) = written_snapshot(seed)
  var written = text.lines()
  at = place % (written.size + 1)
  written.insert(at, bad)
  expect problem_lines(written.join("\n")) == [at + 1]
}

fn with_type(ending: Str) -> Text {
  "app 10 root\nlist 24 {ending}\nphoto 5MB\napp -> list\nlist -> photo"
}

fn with_label(ending: Str) -> Text { "app 10 root\nphoto 5MB\napp -> photo {ending}" }

test "a type such as Root[] is refused, and so is a label such as weak[]" {
  for kind in ["Root[]", "[]Root", "Root()", "[root", "(root]"] {
    expect problem_lines(with_type(kind)) == [2]
  }

  for label in ["weak[]", "weak()"] { expect problem_lines(with_label(label)) == [3] }
}

test "Root[] is a type in quotes, or beside the keyword" {
  (ending, kind, is_root) = each(
    (`"Root[]"`, "Root[]", false),
    ("Root[] root", "Root[]", true),
    ("[root]", "", true),
    ("(ROOT)", "", true),
    ("Root", "", true),
  )
  start = experiment_on(with_type(ending))
  expect start.snapshot.objects[1] == Object { name: "list", bytes: 24, kind, is_root }
  expect start.with_cuts([0]).total(:freed).bytes == if is_root { 0 } else { 5_000_024 }
}

test "weak[] is a label in quotes" {
  (ending, label, is_weak) =
    each((`"weak[]"`, "weak[]", false), ("(weak)", "", true), ("[weak]", "", true))
  start = experiment_on(with_label(ending))
  expect start.snapshot.references == [Reference { from: 0, to: 1, label, is_weak }]
  expect start.now.retained[0] == if is_weak { 10 } else { 5_000_010 }
  expect start.fate(1) == if is_weak { :garbage } else { :alive }
}
