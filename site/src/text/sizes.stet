// Sizes as people write them, such as 512, 1,024, 1.5kB or 2MiB.
import printf

// Sizes are drawn as floats, which count single bytes up to here. It's about 9 petabytes.
pub const max_bytes = (1 << 53) - 1

const number_characters = ascii_set("0123456789,.")

table bytes_in(unit: Str) -> Int? {
  "" or "b" or "byte" or "bytes" => 1
  "k" or "kb"                    => 1_000
  "m" or "mb"                    => 1_000_000
  "g" or "gb"                    => 1_000_000_000
  "tb"                           => 1_000_000_000_000
  "kib"                          => 1 << 10
  "mib"                          => 1 << 20
  "gib"                          => 1 << 30
  "tib"                          => 1 << 40
  else                           => none
}

pub fn is_unit(word: Str) -> Bool { bytes_in(word.lower_ascii()) is not none }

const multiples: List<Text> = [
  "k", "m", "g", "t", "p", "ki", "mi", "gi", "ti", "pi",
  "kilo", "mega", "giga", "tera", "peta", "kibi", "mebi", "gibi", "tebi", "pebi",
]

// Whether a word in lower case may be meant to make the number before it larger, as "mb,",
// "megabytes" and "024;" are.
pub fn may_scale(word: Str) -> Bool {
  letters = word.bytes.filter(byte => byte is 'a'..='z').utf8_lossy()
  if letters.is_empty() { return word.bytes.any(byte => byte.is_digit()) }
  if letters == "p" { return false }  // A paragraph is likelier than a petabyte.
  multiples.any(it => letters.strip_prefix(it) is some("" | "b" | "bs" | "byte" | "bytes"))
}

// A fraction of a larger unit is rounded to the nearest byte.
pub fn read_size(text: Str) -> Size? {
  end = text.bytes.skip(0, number_characters)
  unit = try bytes_in(text[end..].lower_ascii())
  (whole, fraction) = text[..end].cut('.')
  if not is_grouped(whole) or (unit == 1 and fraction is not none) { return none }
  count = try whole.replace(",", "").parse_digits(10)
  if count > max_bytes / unit { return none }
  bytes = count * unit + try fraction_of(unit, fraction else "")
  if bytes > max_bytes { none } else { Size.of(bytes) }
}

// This is long multiplication from the last digit, in half bytes, since a float can be a byte out.
fn fraction_of(unit: Int, digits: Str) -> Int? {
  var halves = 0
  for digit in reverse digits.bytes { halves = (halves + 2 * unit * try digit.to_digit(10)) / 10 }
  halves.ceil_div(2)
}

// Commas may only separate thousands, so that "1,5kB" and "0,500kB" aren't read as 15 and 500 kB.
fn is_grouped(digits: Str) -> Bool {
  (first, some(rest)) = digits.cut(',') else return true
  1 <= first.size <= 3 and first[0] != '0' and rest.split(',').all(group => group.size == 3)
}

pub fn size_text(bytes: Int) -> Text { printf.format_size(bytes, :decimal) }

pub fn percent(part: Int, whole: Int) -> F64 {
  if whole == 0 { 0.0 } else { F64(part) * 100.0 / F64(whole) }
}

// A share is never rounded to all or nothing unless it's exactly that.
pub fn percent_text(part: Int, whole: Int) -> Text {
  share = percent(part, whole)
  if part > 0 and share < 1.0 { return "under 1%" }
  if part < whole and share > 99.0 { "over 99%" } else { "{share.to_fixed(0)}%" }
}
