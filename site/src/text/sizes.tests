expect read_size("0") == 0
expect read_size("1,048,576") == 1_048_576
expect read_size("1.5kB") == 1_500
expect read_size("4.1MB") == 4_100_000
expect read_size("2MiB") == 2_097_152
expect read_size("1.1kib") == 1_126
expect read_size("9007199254740991") == max_bytes

test "what isn't plainly a size is refused" {
  text = each(
    "",
    "kB",
    "-5",
    "1.5",
    "1,5kB",
    ",100",
    "1.2.3kB",
    "5 apples",
    "1e9",
    "５",
    "9007199254740993",
  )
  expect read_size(text) is none
}

expect [0, 999, 1_000, 12_340_000].map(size_text) == ["0 B", "999 B", "1.0 kB", "12.3 MB"]

expect [0, 1, 254, 999, 1000].map(part => percent_text(part, 1000))
  == ["0%", "under 1%", "25%", "over 99%", "100%"]

expect percent_text(0, 0) == "0%"
