// Sizes as people write them, such as 512, 1,024, 1.5kB or 2MiB.
import printf

// Sizes are read and drawn as floats, which count single bytes up to here. It's about 9 petabytes.
pub const max_bytes = (1 << 53) - 1

const number_characters = ascii_set("0123456789,.")

table bytes_in(unit: Str) -> Int? {
  "" or "b" or "byte" or "bytes" => 1
  "k" or "kb"                    => 1_000
  "m" or "mb"                    => 1_000_000
  "g" or "gb"                    => 1_000_000_000
  "tb"                           => 1_000_000_000_000
  "kib"                          => 1 << 10
  "mib"                          => 1 << 20
  "gib"                          => 1 << 30
  "tib"                          => 1 << 40
  else                           => none
}

pub fn is_unit(word: Str) -> Bool { bytes_in(word.lower_ascii()) is not none }

// A fraction of a larger unit is rounded to the nearest byte.
pub fn read_size(text: Str) -> Size? {
  end = text.bytes.skip(0, number_characters)
  unit = try bytes_in(text[end..].lower_ascii())
  (whole, fraction) = text[..end].cut('.')
  if not is_grouped(whole) or (unit == 1 and fraction is not none) { return none }
  number = try "{whole.replace(",", "")}.{fraction else "0"}".to_float()
  bytes = try (number * F64(unit)).round().to_int()
  if bytes > max_bytes { none } else { Size.of(bytes) }
}

// Commas may only separate thousands, so that "1,5kB" is refused and not read as 15 kB.
fn is_grouped(digits: Str) -> Bool {
  groups = digits.split(',').list()
  not groups[0].is_empty() and groups[1..].all(group => group.size == 3)
}

pub fn size_text(bytes: Int) -> Text { printf.format_size(bytes, :decimal) }

pub fn percent(part: Int, whole: Int) -> F64 {
  if whole == 0 { 0.0 } else { F64(part) * 100.0 / F64(whole) }
}

// A share is never rounded to all or nothing unless it's exactly that.
pub fn percent_text(part: Int, whole: Int) -> Text {
  share = percent(part, whole)
  if part > 0 and share < 1.0 { return "under 1%" }
  if part < whole and share > 99.0 { "over 99%" } else { "{share.to_fixed(0)}%" }
}
