// Finds a text's paragraphs, and the `>` marks that mail programs put before quoted lines.
import unicode
import ./amounts

// A range of a text's bytes.
pub data Span { start: Size, end: Size }

// A heading is the lines that begin a message. It's a paragraph by itself.
pub type Role = text | begins_heading | continues_heading
pub data Paragraph { start: Size, end: Size, is_heading: Bool }

// `text` is the original with spaces in place of its quote marks, so offsets are the same in both.
pub data Unquoted { text: Text, paragraphs: List<Paragraph> }

// A line this long may have been broken by a mail program's wrapping.
pub const full_line_bytes = 50

const sentence_ends = ascii_set(".?!:")

// `depth` counts its quote marks, and `content` is what follows them and their spaces.
pub data UnquotedLine { depth: Size, content: Str }

const blank_line = UnquotedLine { depth: 0, content: "" }

// `roles` has one for each line.
pub fn unquote(text: Str, roles: [Role]) -> Unquoted {
  var unquoted = Unquoted { text: "", paragraphs: [] }
  var previous = blank_line
  for index, whole in text.split('\n').list() {
    if index > 0 { unquoted.text.push('\n') }
    start = unquoted.text.size
    var line = unquote_line(whole)
    for _ in 0..whole.size - line.content.size { unquoted.text.push(' ') }
    unquoted.text.add(line.content)

    role = roles[index]
    if not line.content.is_blank() {
      if is_overflow(line.depth, previous.depth, previous.content) { line.depth = previous.depth }
      is_running_on =
        role is :text and not previous.content.is_blank() and line.depth == previous.depth
      end = unquoted.text.size
      if is_running_on or role is :continues_heading {
        unquoted.paragraphs[unquoted.paragraphs.size - 1].end = end
      } else {
        unquoted.paragraphs.push(Paragraph { start, end, is_heading: role is :begins_heading })
      }
    }

    previous = if role is :text { line } else { blank_line }
  }

  unquoted
}

// Joins the lines of a stretch of text that begins inside a line, without their quote marks.
pub fn on_one_line(text: Str) -> Text {
  var parts = List<Str>()
  for index, line in text.lines() {
    content = if index == 0 { line } else { unquote_line(line).content }
    if not content.is_blank() { parts.push(unicode.trim(content)) }
  }

  parts.join(" ")
}

pub fn unquote_line(whole: Str) -> UnquotedLine {
  // Nearly all quote marks are "> " or ">>", which are much quicker to pass as bytes.
  var depth = 0, at = 0
  while whole.bytes[at..] is [' ', ..] | ['>', ' ' | '>', ..] {
    depth += Int(whole[at] == '>')
    at += 1
  }

  var content = after_spaces(whole[at..])
  while content.strip_prefix(">") is some(rest) and not follows_comparison(rest) {
    depth += 1
    content = after_spaces(rest)
  }

  UnquotedLine { depth, content }
}

fn after_spaces(text: Str) -> Str {
  if text.get(0) is none | some('!'..='~') { return text }
  unicode.split_prefix_where(text, char => char.is_space()).1
}

// The `>` of ">50 ppm", ">-.5", ">€9" or ">= 3" belongs to the number.
fn follows_comparison(rest: Str) -> Bool {
  match rest.get(0) {
    none | some(' ' | '>') => false
    some('=' | '$') => true
    else => amounts.begins_signed(rest)
  }
}

// Some mail programs wrap a quoted line, and leave the quote marks off the part that overflows.
// Says whether a line with `depth` marks is such a part of the line before it.
pub fn is_overflow(depth: Size, previous_depth: Size, previous_text: Str) -> Bool {
  if depth >= previous_depth { return false }
  before = unicode.trim(previous_text)
  before.size >= full_line_bytes and not sentence_ends.has(before[before.size - 1])
}
