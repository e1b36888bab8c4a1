// Reads one line of a snapshot, which is blank, or is one of these:
//
//     NAME SIZE [TYPE] [root]
//     HOLDER -> HELD [LABEL] [weak]
import unicode
import ./sizes { is_unit, may_scale, read_size }
import ../heap/snapshot { Object }

pub data Link { from: Text, to: Text, label: Text = "", is_weak: Bool = false }
pub type Line = blank | object(Object) | link(Link) | mistake(Text)
pub data Mistake { message: Text }

// A word in quotes is never an arrow, a unit or a keyword.
type Word { text: Str, is_quoted: Bool = false }

const arrow = "->"
const spaces = ascii_set(" \t")
const denials: List<Text> = ["not", "no", "non", "never", "false"]

pub fn read_lines(text: Str) -> List<Line> {
  text.lines().map(line => read_line(line) catch mistake { :mistake(mistake.message) })
}

fn read_line(text: Str) -> Line {
  plain = with_plain_spaces(text)
  words = split_words(plain)
  if words.is_empty() { return :blank }
  if words.any(word => word.is_arrow()) {
    :link(read_link(words))
  } else {
    :object(read_object(words))
  }
}

// Pasted text has many kinds of space, and one that stuck to "weak" would turn it into a label.
fn with_plain_spaces(text: Str) -> Text {
  if text.bytes.all(byte => byte is '\t' | ' '..='~') { return text }
  var plain = ""
  for character in text.chars {
    if character is '\u{200b}' | '\u{2060}' | '\u{feff}' { continue }  // These have no width.
    plain.push_char(if character.is_space() and character != '\t' { ' ' } else { character })
  }

  plain
}

fn Word.is_arrow(self) -> Bool { not @is_quoted and @text == arrow }

// The word in lower case, without any characters that can't be seen.
fn Word.spelling(self) -> Text {
  unicode.split_where(@text, unicode.is_default_ignorable).join("").lower_ascii()
}

fn Word.is_keyword(self, keyword: Str) -> Bool {
  not @is_quoted and unbracketed(@spelling()) == keyword
}

// Only one matching pair round the whole word comes off, since Root[] and []Root are types.
fn unbracketed(word: Str) -> Str {
  word.strip_prefix("(")?.strip_suffix(")") else word.strip_prefix("[")?.strip_suffix("]") else word
}

// Whether `wanted` is a whole run of its letters, as "weak" is in "entry(weak)" but not in "tweak".
fn Word.mentions(self, wanted: Str) -> Bool {
  not @is_quoted and unicode.split_where(@spelling(), it => it is not 'a'..='z').has(wanted)
}

fn split_words(line: Str) -> List<Word> {
  var words = List<Word>(), rest = line.trim()
  while not rest.is_empty() {
    if rest.strip_prefix("\"") is some(quoted) {
      (text, some(after)) = quoted.cut('"') else fail Mistake { message: "A quote isn’t closed." }
      if text.is_blank() {
        fail Mistake { message: "There’s nothing between the quotes." }
      }

      words.push(Word { text, is_quoted: true })
      rest = after.trim_start()
    } else {
      text = if rest.starts_with(arrow) {
        rest[..arrow.size]
      } else {
        rest.cut_in(spaces).0.cut_text(arrow).0
      }

      // Only a # by itself starts a comment, since #app and #private are likely names.
      if text == "#" and not rest.starts_with("#{arrow}") { break }
      words.push(Word { text })
      rest = rest[text.size..].trim_start()
    }
  }

  words
}

fn read_link(words: [Word]) -> Link {
  if words.size < 3 or not words[1].is_arrow() or words.count(word => word.is_arrow()) > 1 {
    fail Mistake {
      message: "A reference is one name, an arrow and another name, as in cache -> photo.",
    }
  }

  (label, is_weak) = read_ending(words[3..], "weak", "label")
  Link { from: words[0].text, to: words[2].text, label, is_weak }
}

fn read_object(words: [Word]) -> Object {
  name = words[0].text
  number = words.get(1)
    else fail Mistake { message: "“{name}” needs a size after it, such as 64 or 1.5MB." }
  has_unit = words.get(2) is some(word)
    and not word.is_quoted
    and is_unit(word.text)
    and number.text.bytes.last() is some('0'..='9')
  end = if has_unit { 3 } else { 2 }
  size = words[1..end].map(word => word.text).join("")
  bytes = read_size(size) else fail Mistake {
    message: "“{size}” isn’t a size. Write a name and then its size, as in photo 1.5MB.",
  }

  // Otherwise "photo 2 4MB" would be two bytes, and "photo 1 024" would be one.
  if words.get(end) is some(next) and not next.is_quoted and read_size(next.text) is not none {
    fail Mistake {
      message: "“{size}” and “{next.text}” both look like sizes. Put the name or the type in quotes, or write one size.",
    }
  }

  // Otherwise "photo 2 megabytes" would be two bytes.
  if size.bytes.last() is some('0'..='9')
      and words[end..].first_where(it => not it.is_quoted and may_scale(it.spelling()))
        is some(rest) {
    fail Mistake {
      message: "“{rest.text}” looks like part of the size. Write a size like 1.5MB, or put the type in quotes.",
    }
  }

  (kind, is_root) = read_ending(words[end..], "root", "type")
  Object { name, bytes, kind, is_root }
}

// Returns the one word that isn't `keyword`, if there is one, and whether the keyword is there.
fn read_ending(words: [Word], keyword: Str, noun: Str) -> (Text, Bool) {
  others = words.filter(word => not word.is_keyword(keyword))
  if others.get(1) is some(extra) {
    fail Mistake {
      message: "“{extra.text}” is one word too many. Put a {noun} that has spaces in quotes.",
    }
  }

  has_keyword = others.size < words.size
  other = others.first() else return ("", has_keyword)

  // A wrong guess at "weak;" or "not weak" would silently change what's alive.
  is_unclear = if has_keyword {
    denials.any(it => other.mentions(it))
  } else {
    other.mentions(keyword)
  }

  if is_unclear {
    fail Mistake {
      message: "“{other.text}” is unclear. Write {keyword} as a word of its own or leave it out, and put a {noun} like this in quotes.",
    }
  }

  (other.text, has_keyword)
}
