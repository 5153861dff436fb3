// Recognizes the marks that stand where words have been blacked out.
import ./paragraphs { Span }
import ./terms { Term }

// A longer text in brackets is someone's remark.
const max_label_bytes = 60
const max_label_words = 5

// A label has one of these words, though a scanner may have misread it.
const label_shapes: List<Text> = [terms.shape_of("redacted"), terms.shape_of("withheld")]

// Returns the size of the mark that `text` starts with, if any.
pub fn mark_size(text: Str) -> Size? {
  bar_size(text) else exemption_size(text) else label_size(text)
}

// Whether `text` starts with a mark of any kind.
pub fn begins(text: Str) -> Bool {
  mark_size(text) is not none or mark_in(text.first_bytes(max_label_bytes))?.start == 0
}

// These two are spelled like words.
pub fn is_mark(word: Str) -> Bool {
  word == "REDACTED"
    or (word.starts_with("XXX")
      and word.count("X") >= 4
      and word.trim_chars(x_or_hyphen).is_empty())
}

// The first such mark in a word that may have more to it, as REDACTED's and XXXX-owned do.
pub fn mark_in(word: Str) -> Span? {
  if word is "UNREDACTED" | "UN-REDACTED" | "NONREDACTED" | "NON-REDACTED" { return none }
  for start, byte in word.bytes {
    if byte is not 'R' | 'X' { continue }
    rest = word[start..]
    mark = if rest.starts_with("REDACTED") {
      "REDACTED"
    } else {
      rest[..rest.bytes.skip(0, x_or_hyphen)].trim_end_chars("-")
    }

    if is_mark(mark) { return Span { start, end: start + mark.size } }
  }

  none
}

const x_or_hyphen = ascii_set("X-")

// Plain marks are all one term. One that says more, as "[2 pages withheld]" does, keeps that.
pub fn term(mark: Str) -> Term {
  var said = ""
  if not is_mark(mark) and bar_size(mark) is none {
    for char in mark[1..mark.size - 1].chars {
      if char.is_space() {
        if terms.ends_with_digit(said) { said.push(' ') }  // 1 2 isn't 12.
      } else if char is not '[' | ']' | ')' {
        said.push_char(char.lower_ascii())
      }
    }
  }

  Term { kind: :blackout, shape: "█{said.replace("redacted", "")}" }
}

pub fn is_bar(char: Char) -> Bool {
  char is '█' | '▉' | '▊' | '▇' | '▆' | '▓' | '▒' | '▮' | '■' | '⬛'
}

fn bar_size(text: Str) -> Size? {
  var size = 0
  for char in text.chars {
    if not is_bar(char) { break }
    size += char.utf8_size()
  }

  if size == 0 or text[..size] == "■" { none } else { size }  // One square is a bullet.
}

// An exemption of the Freedom of Information Act, such as (b)(6) or (b) (7)(C).
pub fn exemption_size(text: Str) -> Size? {
  var rest = (try text.strip_prefix("(b)")).trim_start()
  if rest.bytes is not ['(', '1'..='9', ')', ..] { return none }
  rest = rest[3..]
  if rest.bytes is ['(', 'A'..='F' | 'a'..='f', ')', ..] { rest = rest[3..] }
  text.size - rest.size
}

// Such as [REDACTED], <redacted> or [name withheld].
fn label_size(text: Str) -> Size? {
  closer: u8 = match try text.get(0) {
    '[' => ']'
    '<' => '>'
    '(' => ')'
    else => return none
  }

  size = (try text.first_bytes(max_label_bytes).find(closer)) + 1
  words = text[1..size - 1].words().map(word => word.trim_chars(":").lower_ascii())
  is_label =
    words.size <= max_label_words and words.any(word => label_shapes.has(terms.shape_of(word)))
  if is_label { size } else { none }
}
