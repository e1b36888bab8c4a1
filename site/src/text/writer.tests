// Writes generated snapshots in all the ways that README.md allows, sharing no code with the
// reader.
import random
import ../heap/snapshot { Object, Reference, Snapshot }

// Many of these are easily taken for a keyword, a size, a unit, an arrow or a comment.
const words: List<Text> = [
  "cache", "Cache", "café", "写真", "Message[]", "#app", "a#", "a-", ">b", "it's", "rooted",
  "isWeak", "root", "(Root)", "weak", "[WEAK]", "kB", "b", "024", "4K", "#", "->", "a->b", "a # b",
  "Decoded image", "two\tcells", " weak ",
]

const units: List<(Text, Int)> = [
  ("", 1), ("B", 1), ("byte", 1), ("bytes", 1),
  ("k", 1_000), ("kB", 1_000), ("M", 1_000_000), ("MB", 1_000_000),
  ("G", 1_000_000_000), ("GB", 1_000_000_000), ("TB", 1_000_000_000_000),
  ("KiB", 1_024), ("MiB", 1_048_576), ("GiB", 1_073_741_824), ("TiB", 1_099_511_627_776),
]

// `snapshot` is what the lines are meant to say.
type Writer {
  rng: random.Rng,
  snapshot: Snapshot = Snapshot(),
  object_lines: List<Text> = [],
  reference_lines: List<Text> = [],
}

pub fn written_snapshot(seed: u64) -> (Text, Snapshot) {
  var writer = Writer { rng: random.new(seed) }, names = copy words
  writer.rng.shuffle(edit names)
  count = 1 + writer.rng.below(8)
  root = writer.rng.below(count)
  for id in 0..count { writer.add_object(names[id], id == root or writer.one_in(4)) }
  for _ in 0..writer.rng.below(12) { writer.add_reference() }
  (writer.listing(), writer.snapshot)
}

fn Writer.add_object(edit self, name: Str, is_root: Bool) {
  (size, bytes) = @size()
  kind = if @one_in(3) { "" } else { @pick(words) }
  written_kind = @word(kind, reserved: ["root", "(Root)", "kB", "b", "024", "4K"])
  @object_lines.push("{@word(name)}{@gap()}{size}{@ending(written_kind, "root", is_root)}")
  @snapshot.add_object(Object { name, bytes: Size(bytes), kind, is_root })
}

fn Writer.add_reference(edit self) {
  names = @snapshot.objects.map(object => object.name)
  (from, to) = (Size(@rng.below(names.size)), Size(@rng.below(names.size)))
  label = if @one_in(3) { "" } else { @pick(words) }
  is_weak = @one_in(2)
  ends = "{@word(names[from])}{@pick([" -> ", "->", "\t->", "-> "])}{@word(names[to])}"
  written_label = @word(label, reserved: ["weak", "[WEAK]"])
  @reference_lines.push("{ends}{@ending(written_label, "weak", is_weak)}")
  @snapshot.add_reference(Reference { from, to, label, is_weak })
}

fn Writer.size(edit self) -> (Text, Int) {
  (unit, scale) = units[if @one_in(3) { 0 } else { @rng.below(units.size) }]
  whole = @rng.below(if scale == 1 { 2_000_000 } else { 1_020 })
  quarters = if scale == 1 { 0 } else { @rng.below(4) }
  digits = @pick([whole.with_commas(), "{whole}"])
  fraction = ["", ".25", ".5", ".750"][quarters]
  ("{digits}{fraction}{@pick(["", " "])}{@in_any_case(unit)}", whole * scale + quarters * scale / 4)
}

// A word goes in quotes if it has to, and sometimes when it needn't.
fn Writer.word(edit self, text: Text, reserved: [Text] = []) -> Text {
  if text.is_empty() { return "" }
  would_split = text.has(' ') or text.has('\t') or text.contains("->")
  if would_split or text == "#" or reserved.has(text) or @one_in(4) { "\"{text}\"" } else { text }
}

fn Writer.ending(edit self, word: Str, keyword: Str, has_keyword: Bool) -> Text {
  bare = @in_any_case(keyword)
  written = if has_keyword { @pick([bare, "({bare})", "[{bare}]"]) } else { "" }
  gap = @gap()
  @pick(["{gap}{word}{gap}{written}", "{gap}{written}{gap}{word}"]).trim_end()
}

// Objects keep their order, as do references, but the two are mixed together.
fn Writer.listing(edit self) -> Text {
  var text = @pick(["", "\u{feff}"])
  var objects = @object_lines.reversed(), references = @reference_lines.reversed()
  while not objects.is_empty() or not references.is_empty() {
    line = (if @one_in(2) { objects.pop() } else { references.pop() }) else continue
    comment = @pick(["", "", " ", " #", " # root weak", "\t# a -> \"b"])
    text.add(
      "{@pick(["", "  "])}{line}{comment}{@pick(["\n", "\r\n", "\n\n", "\n# old 8 root\n"])}"
    )
  }

  if @one_in(2) { text.trim_end() } else { text }
}

fn Writer.gap(edit self) -> Text {
  @pick([" ", " ", "   ", "\t", "\u{a0}", "\u{2003}", "\u{3000}", "\u{200b} "])
}

fn Writer.in_any_case(edit self, text: Str) -> Text {
  @pick([text, text.lower_ascii(), text.upper_ascii()])
}

fn Writer.pick(edit self, choices: [Text]) -> Text { choices[@rng.below(choices.size)] }
fn Writer.one_in(edit self, odds: Int) -> Bool { @rng.below(odds) == 0 }
