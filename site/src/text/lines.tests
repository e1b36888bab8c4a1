expect read_line("  ") == :blank
expect read_line("# window 64 root") == :blank
expect read_line("window 64 root") == :object(Object { name: "window", bytes: 64, is_root: true })

expect read_line("photo\t1.5 MB\tBitmap  # big")
  == :object(Object { name: "photo", bytes: 1_500_000, kind: "Bitmap" })

expect read_line("b 2kB B") == :object(Object { name: "b", bytes: 2000, kind: "B" })
expect read_line(`tv 8 "4K"`) == :object(Object { name: "tv", bytes: 8, kind: "4K" })
expect read_line(`a 8 "kB"`) == :object(Object { name: "a", bytes: 8, kind: "kB" })
expect read_line("#app 8") == :object(Object { name: "#app", bytes: 8 })
expect read_line(`"a -> b" 8 "root"`) == :object(Object { name: "a -> b", bytes: 8, kind: "root" })
expect read_line("root 8") == :object(Object { name: "root", bytes: 8 })
expect read_line("a->b") == :link(Link { from: "a", to: "b" })
expect read_line("a -> weak") == :link(Link { from: "a", to: "weak" })
expect read_line(`a -> b "weak"`) == :link(Link { from: "a", to: "b", label: "weak" })

test "a reference is weak however that's spelled" {
  ending = each("#ref weak", "weak #ref", "#ref (weak)", "#ref [WEAK] # why not")
  expect read_line("é -> b {ending}")
    == :link(Link { from: "é", to: "b", label: "#ref", is_weak: true })
}

test "a line that could be misread is refused" {
  line = each(
    "a",
    "a big",
    "root a 8",
    "a 8 Big Map",
    "a 1 024",
    "photo 2 4MB",
    "photo 2 MB, root",
    "photo 2 megabytes",
    "a ->",
    "-> b c",
    "a -> b -> c",
    "weak a -> b",
    "a -> b on click",
    "a -> b #->weak",
    `"a 8`,
    `"" 8`,
  )
  expect read_line(line) fails Mistake { .. }
}

test "a keyword with something stuck to it isn't taken for a label, and a denied one doesn't count" {
  line = each("a -> b weak;", "a -> b entry(weak)", "a 8 Window,root", "a -> b (not weak)")
  expect read_line(line) fails Mistake { .. }
}

// Whether a line is read as weak or as a root. It's none if the line is refused.
fn has_keyword(line: Str) -> Bool? {
  found = read_line(line) catch _ { return none }
  (found is :link(link) and link.is_weak) or (found is :object(object) and object.is_root)
}

type Printable = u8 where '!' <= it <= '~'

fn punctuation(bytes: [Printable]) -> Text {
  bytes.filter(it => it is not 'a'..='z' | 'A'..='Z' | '"').map(it => "{Char(it)}").join("")
}

test "a keyword outside quotes is never ignored, whatever is stuck to it" (
  before: List<Printable>,
  after: List<Printable>,
) {
  (start, keyword) = each(("a -> b", "weak"), ("a 8", "Root"))
  wrapped = "{punctuation(before)}{keyword}{punctuation(after)}"
  for word in [wrapped, "entry:{wrapped}", "{wrapped},entry", "“{wrapped}”", "（{wrapped}）"] {
    expect has_keyword("{start} {word}") != false
    expect has_keyword("{start} \"{word}\"") == false
    expect has_keyword("{start} \"{word}\" {keyword}") == true
  }
}

// With anything else round it, the word is refused, unless the keyword itself is there too.
fn check_wrapped(before: Str, after: Str) {
  is_keyword = [("", ""), ("(", ")"), ("[", "]")].any(pair => pair.0 == before and pair.1 == after)
  for (start, keyword) in [("a -> b", "weak"), ("a 8", "Root")] {
    expect has_keyword("{start} {before}{keyword}{after}") == if is_keyword { true } else { none }
  }

  if is_keyword or before.contains("->") or after.contains("->") { return }
  (kind, label) = ("{before}Root{after}", "{before}weak{after}")
  expect read_line("a 8 {kind} root")
    == :object(Object { name: "a", bytes: 8, kind, is_root: true })
  expect read_line("a -> b {label} weak")
    == :link(Link { from: "a", to: "b", label, is_weak: true })
}

test "a keyword counts alone or inside one matching pair, and with no other brackets" {
  brackets: List<Text> = ["", "(", ")", "[", "]", "<", ">", "\{", "}"]
  runs = brackets.flat_map(first => brackets.map(second => first + second))
  for before in runs {
    for after in runs { check_wrapped(before, after) }
  }
}

test "a keyword counts with no other punctuation either" (
  before: List<Printable>,
  after: List<Printable>,
) {
  check_wrapped(punctuation(before), punctuation(after))
}

test "a keyword counts with an invisible character anywhere in it" {
  (start, keyword) = each(("a -> b", "weak"), ("a 8", "root"))
  unseen = each("\u{ad}", "\u{200d}", "\u{200e}", "\u{202c}", "\u{fe0f}")
  for at in 0..=keyword.size {
    expect has_keyword("{start} {keyword[..at]}{unseen}{keyword[at..]}") == true
  }
}

test "a keyword never counts beside a word that denies it" {
  (start, keyword) = each(("a -> b", "weak"), ("a 8", "root"))
  denial = each("not", "NOT", "no", "non", "never", "false", "#not", "//not", "(not")
  expect has_keyword("{start} {denial} {keyword}") is none
  expect has_keyword("{start} {keyword} {denial}") is none
  expect has_keyword("{start} \"{denial}\" {keyword}") == true
  expect has_keyword("{start} {denial}") == false
}

test "the rest of a size is never taken for a type, unless it's in quotes" (
  after: List<Printable>,
) {
  rest =
    each("kB", "MiB", "T", "Gi", "PB", "KBytes", "MBs", "megabytes", "Kibibyte", "024", "024kB")
  for word in ["{rest}{punctuation(after)}", "({rest})"] {
    for line in ["a 2 {word}", "a 2 root {word}"] {
      expect read_lines(line) is not [:object(Object { bytes: 2, .. })]
    }

    expect read_line("a 2 \"{word}\"") == :object(Object { name: "a", bytes: 2, kind: word })
  }
}

test "an ordinary type needs no quotes" {
  kind =
    each("byte[]", "[B", "Map<K,V>", "<p>", "2DContext", "u8", "Tab", "GBuffer", "RootView", "[]")
  expect read_line("a 2 {kind}") == :object(Object { name: "a", bytes: 2, kind })
}

test "no line panics" (line: Text) {
  _ = read_line(line) catch mistake { expect not mistake.message.is_empty() }
}
