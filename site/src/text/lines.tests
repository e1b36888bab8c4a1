expect read_line("  ") == :blank
expect read_line("# window 64 root") == :blank
expect read_line("window 64 root") == :object(Object { name: "window", bytes: 64, is_root: true })

expect read_line("photo\t1.5 MB\tBitmap  # big")
  == :object(Object { name: "photo", bytes: 1_500_000, kind: "Bitmap" })

expect read_line("b 2kB B") == :object(Object { name: "b", bytes: 2000, kind: "B" })
expect read_line(`tv 8 "4K"`) == :object(Object { name: "tv", bytes: 8, kind: "4K" })
expect read_line(`a 8 "kB"`) == :object(Object { name: "a", bytes: 8, kind: "kB" })
expect read_line("#app 8") == :object(Object { name: "#app", bytes: 8 })
expect read_line(`"a -> b" 8 "root"`) == :object(Object { name: "a -> b", bytes: 8, kind: "root" })
expect read_line("root 8") == :object(Object { name: "root", bytes: 8 })
expect read_line("a->b") == :link(Link { from: "a", to: "b" })
expect read_line("a -> weak") == :link(Link { from: "a", to: "weak" })
expect read_line(`a -> b "weak"`) == :link(Link { from: "a", to: "b", label: "weak" })

test "a reference is weak however that's spelled" {
  ending = each("#ref weak", "weak #ref", "#ref (weak)", "#ref [WEAK] # why not")
  expect read_line("é -> b {ending}")
    == :link(Link { from: "é", to: "b", label: "#ref", is_weak: true })
}

test "a line that could be misread is refused" {
  line = each(
    "a",
    "a big",
    "root a 8",
    "a 8 Big Map",
    "a 1 024",
    "photo 2 4MB",
    "a ->",
    "-> b c",
    "a -> b -> c",
    "weak a -> b",
    "a -> b on click",
    `"a 8`,
    `"" 8`,
  )
  expect read_line(line) fails Mistake { .. }
}

test "a keyword with something stuck to it isn't taken for a label, and a denied one doesn't count" {
  line = each("a -> b weak;", "a -> b entry(weak)", "a 8 Window,root", "a -> b (not weak)")
  expect read_line(line) fails Mistake { .. }
}

test "no line panics" (line: Text) {
  _ = read_line(line) catch mistake { expect not mistake.message.is_empty() }
}
