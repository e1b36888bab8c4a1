expect read_size("0") == 0
expect read_size("1,048,576") == 1_048_576
expect read_size("1.5kB") == 1_500
expect read_size("4.1MB") == 4_100_000
expect read_size("2MiB") == 2_097_152
expect read_size("1.1kib") == 1_126
expect read_size("9007199254740991") == max_bytes
expect read_size("9007.199254740991TB") == max_bytes
expect read_size("8999.999999999999TB") == 8_999_999_999_999_999
expect read_size("0.5005kB") == 501
expect read_size("0.000499999999999999999999999kB") == 0

test "a fraction is rounded to the nearest byte, and a half upward" (whole: u8, digits: u32) {
  (unit, scale) = each(("kB", 1_000), ("KiB", 1 << 10), ("TB", 1_000_000_000_000), ("TiB", 1 << 40))
  places = each(1, 4, 9)
  parts = 10.pow(places)
  fraction = Int(digits) % parts
  bytes = read_size("{whole}.{fraction.zero_pad(places)}{unit}") else panic("it was refused")
  excess = i128(bytes) * parts - (i128(whole) * parts + fraction) * scale
  expect -parts < 2 * excess <= parts
}

test "what isn't plainly a size is refused" {
  text = each(
    "",
    "kB",
    "-5",
    "1.5",
    "1,5kB",
    "0,500kB",
    "1234,567kB",
    "1.234,567kB",
    ",100",
    ".5kB",
    "1.2.3kB",
    "5 apples",
    "1e9",
    "５",
    "9007199254740993",
    "9007.199254740992TB",
    "9007199254740991TiB",
    "99999999999999999999",
  )
  expect read_size(text) is none
}

expect [0, 999, 1_000, 12_340_000].map(size_text) == ["0 B", "999 B", "1.0 kB", "12.3 MB"]

expect [0, 1, 254, 999, 1000].map(part => percent_text(part, 1000))
  == ["0%", "under 1%", "25%", "over 99%", "100%"]

expect percent_text(0, 0) == "0%"
