// Recognizes the marks that stand where words have been blacked out.
import unicode
import ./amounts
import ./flow
import ./paragraphs { Span }
import ./terms { Term }

// A longer text in brackets is someone's remark.
const max_label_bytes = 60
const max_label_words = 5

// A label has one of these words, though a scanner may have misread it.
const label_shapes: List<Text> = [terms.shape_of("redacted"), terms.shape_of("withheld")]

// Returns the size of the mark that `text` starts with, if any.
pub fn mark_size(text: Str) -> Size? {
  bar_size(text) else exemption_size(text) else short_exemption_size(text) else label_size(text)
}

// Whether `text` starts with a mark of any kind.
pub fn begins(text: Str) -> Bool {
  mark_size(text) is not none
    or (text.get(0) is some('R' | 'X') and mark_in(text.first_bytes(max_label_bytes))?.start == 0)
}

// These two are spelled like words.
pub fn is_mark(word: Str) -> Bool {
  word == "REDACTED"
    or (word.starts_with("XXX")
      and word.count("X") >= 4
      and word.trim_chars(x_or_hyphen).is_empty())
}

// The first such mark in a word that may have more to it, as REDACTED's and XXXX-owned do.
pub fn mark_in(word: Str) -> Span? {
  if word is "UNREDACTED" | "UN-REDACTED" | "NONREDACTED" | "NON-REDACTED" { return none }
  for start, byte in word.bytes {
    if byte is not 'R' | 'X' { continue }
    rest = word[start..]
    mark = if rest.starts_with("REDACTED") {
      "REDACTED"
    } else {
      rest[..rest.bytes.skip(0, x_or_hyphen)].trim_end_chars("-")
    }

    if is_mark(mark) { return Span { start, end: start + mark.size } }
  }

  none
}

const x_or_hyphen = ascii_set("X-")

// Plain marks are all one term. One that says more, as "[2 pages withheld]" does, keeps that.
pub fn term(mark: Str) -> Term {
  var said = ""
  if not is_mark(mark) and bar_size(mark) is none {
    is_exemption = exemption_size(mark) is not none
    for char in mark[1..mark.size - 1].chars {
      if is_exemption and char is ',' | ';' { continue }
      if char.is_space() {
        if terms.ends_with_digit(said) { said.push(' ') }  // 1 2 isn't 12.
      } else if char is not '[' | ']' {
        said.push_char(char.lower_ascii())
      }
    }
  }

  Term { kind: :blackout, shape: "█{said.replace("redacted", "")}" }
}

pub fn is_bar(char: Char) -> Bool {
  char is '█' | '▉' | '▊' | '▇' | '▆' | '▓' | '▒' | '░' | '▮' | '■' | '⬛'
}

fn bar_size(text: Str) -> Size? {
  var size = 0
  for char in text.chars {
    if not is_bar(char) { break }
    size += char.utf8_size()
  }

  if size == 0 or text[..size] == "■" { none } else { size }  // One square is a bullet.
}

// An exemption of the Freedom of Information Act, or several with slashes between them. A later
// one may be as short as the (7)(C) of (b)(6), (7)(C).
pub fn exemption_size(text: Str) -> Size? {
  var rest = try after_exemption(text)
  loop {
    joiner = rest.trim_start()
    next = if joiner.get(0) is some(',' | ';' | '/') { joiner[1..].trim_start() } else { rest }
    after_next = if joiner.starts_with("/") { after_exemption(next) } else { none }
    rest = after_next else after_seventh(next) else break
  }

  text.size - rest.size
}

// What follows one such as (b)(6), (B)(6), (b) (7) (C) or b(6).
fn after_exemption(text: Str) -> Str? {
  (number, rest) = try numbered_exemption(text)
  after = after_letter(number, rest) else rest

  // Without its brackets, the b could begin a formula or a longer reference.
  is_in_word = text[0] != '('
    and after.get(0) is some(next)
    and (next.is_letter() or next.is_digit())
    and numbered_exemption(after) is none
  if is_in_word { none } else { after }
}

fn after_seventh(text: Str) -> Str? { after_letter('7', try text.strip_prefix("(7)")) }

// Only the seventh has letters that may be set apart.
fn after_letter(number: u8, text: Str) -> Str? {
  letter = if number == '7' { text.trim_start() } else { text }
  has_letter = letter.bytes is ['(', 'A'..='F' | 'a'..='f', ')', ..]
  if has_letter and numbered_exemption(letter) is none { letter[3..] } else { none }
}

// The digit of (b)(6) or b(6), and what follows.
fn numbered_exemption(text: Str) -> (u8, Str)? {
  rest = match text.bytes {
    ['(', 'b' | 'B', ')', ..] => text[3..].trim_start()
    ['b', ..] => text[1..]  // Exhibit B(6) is a reference.
    else => return none
  }

  if rest.bytes is ['(', '1'..='9', ')', ..] { (rest[1], rest[3..]) } else { none }
}

// Such as [b6] or [b7C].
fn short_exemption_size(text: Str) -> Size? {
  match text.bytes {
    ['[', 'b', '1'..='9', ']', ..] => 4
    ['[', 'b', '1'..='9', 'A'..='F' | 'a'..='f', ']', ..] => 5
    else => none
  }
}

// Such as [REDACTED], <redacted>, {redacted} or [name withheld].
fn label_size(text: Str) -> Size? {
  closer: u8 = match try text.get(0) {
    '[' => ']'
    '<' => '>'
    '(' => ')'
    '{' => '}'
    else => return none
  }

  size = (try find_nearby(closer, text)) + 1
  inside = text[1..size - 1]
  words = inside.words().list()
  is_label = words.size <= max_label_words
    and (words.any(word => is_label_word(word.trim_chars(":")))
      or (closer == ']' and has_punctuated_label_word(inside)))
  if is_label { size } else { none }
}

// A page break inside a label takes none of its room.
fn find_nearby(closer: u8, text: Str) -> Size? {
  var room = max_label_bytes
  for at, byte in text.bytes {
    if byte == closer { return at }
    if byte != flow.filler { room -= 1 }
    if room == 0 { break }
  }

  none
}

fn is_label_word(word: Str) -> Bool { label_shapes.has(terms.shape_of(word.lower_ascii())) }

// As in [Name withheld.] or [REDACTED-PII]. Other brackets may be the author's: (ex-REDACTED, 45).
fn has_punctuated_label_word(inside: Str) -> Bool {
  pieces = unicode.split_where(
    inside,
    char => char.is_space() or amounts.is_dash(char) or char is ',' | ';' | '/' | '_' | '(',
  )

  words = pieces.map(piece => unicode.trim_where(piece, char => not unicode.is_letter(char)))
  words.any(word => is_label_word(word))
    and not words.any(word => word.lower_ascii() is "un" | "non")
}
